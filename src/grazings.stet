// When a paddock was grazed, how hard, and what the cattle gained.
import ./spans { covers, Span }
import ./spells { Spell }

// The part of one animal's stay that's within the dates asked for, and its spells that count.
pub data Share { during: Span, spells: List<Spell> }

// What the figures of a paddock or a grazing come from. `micros` is all the animals' time there.
pub data Tally { head: Int = 0, micros: i128 = 0, head_weighed: Int = 0, spells: List<Spell> = [] }

// Adds one animal, which counts once however often it came back.
fn Tally.add(edit self, shares: [Share]) {
  claim @micros == old @micros + time_in(shares)

  @head += 1
  if shares.any(share => not share.spells.is_empty()) { @head_weighed += 1 }
  for share in shares {
    @micros += share.during.length().micros()
    @spells.extend(share.spells)
  }
}

// An unbroken time when the books have at least one animal in the paddock.
pub type Grazing { pub readonly during: Span, pub readonly tally: Tally = Tally {} }

// A paddock's grazings since the books began, oldest first.
pub type History { pub readonly grazings: List<Grazing>, pub readonly tally: Tally = Tally {} }
  // There's a rest between any two, so no moment is in both.
  claim every later in 0..@grazings.size {
    every earlier in 0..later { @grazings[earlier].during.to < @grazings[later].during.from }
  }

// `stays` are all that any animal has had in the paddock, in any order.
pub fn History.new(stays: [Span]) -> History {
  // The paddock is being grazed exactly when some animal is there.
  claim every moment: Moment {
    (any grazing in result.grazings { grazing.during.has(moment) }) == covers(stays, moment)
  }

  // A grazing doesn't end partway through a stay.
  claim every stay in stays {
    any grazing in result.grazings { grazing.during.contains(stay) }
  }

  var grazed = List<Span>()
  in_order = stays.sorted_by(stay => stay.from)
  for index, stay in in_order {
    invariant every span in grazed {
      every coming in in_order[index..] { span.from <= coming.from }
    }

    invariant every moment: Moment {
      if covers(grazed, moment) { covers(stays, moment) }
    }

    invariant every done in in_order[..index] {
      any span in grazed { span.contains(done) }
    }

    if edit grazed.last() is some(last) and stay.from <= last.to {
      last.to = max(last.to, stay.to)
    } else {
      grazed.push(stay)
    }
  }

  History { grazings: grazed.map(during => Grazing { during }) }
}

// Adds one animal, given all its shares in this paddock.
pub fn History.add(edit self, shares: [Share]) {
  claim @tally.micros == old @tally.micros + time_in(shares)
  claim @grazings.size == (old @grazings).size
  claim every index, before in old @grazings {
    @grazings[index].during == before.during
      and @grazings[index].tally.micros
        == before.tally.micros + time_in(begun_in(before.during, shares))
  }

  @tally.add(shares)
  by_grazing = shares.group_by(share => @index_at(share.during.from))

  // So the grazings that the loop passes over have nothing to add.
  prove every index, grazing in @grazings {
    if not by_grazing.has(index) { begun_in(grazing.during, shares).is_empty() }
  }

  prove every index in 0..@grazings.size {
    identical(
      shares.filter(share => @index_at(share.during.from) == index),
      begun_in(@grazings[index].during, shares),
    )
  }

  for index, in_one in by_grazing {
    invariant every number, before in old @grazings {
      @grazings[number].during == before.during
        and @grazings[number].tally.micros
          == before.tally.micros
            + if _rest.has(number) { 0 } else { time_in(begun_in(before.during, shares)) }
    }

    @grazings[index].tally.add(in_one)
  }
}

spec fn time_in(shares: [Share]) -> Int { shares.sum(share => share.during.length().micros()) }

spec fn begun_in(during: Span, shares: [Share]) -> [Share] {
  shares.filter(share => during.has(share.during.from))
}

fn History.index_at(self, moment: Moment) -> Int {
  claim 0 <= result < @grazings.size
  claim every index, grazing in @grazings { grazing.during.has(moment) == (index == result) }

  index = @grazings.partition_point(grazing => grazing.during.to <= moment)
  if not (@grazings.get(index)?.during.has(moment) else false) { panic("a stay has no grazing") }
  index
}

// How long the paddock had been empty when that grazing began, or none if it's the first.
pub fn History.rest_before(self, index: Int) -> Duration? {
  @grazings[index].during.from - (try @grazings.get(index - 1)).during.to
}
