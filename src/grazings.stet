// When a paddock was grazed, how hard, and what the cattle gained.
import ./spans { Span }
import ./spells { Spell }

// The part of one animal's stay that's within the dates asked for, and its spells that count.
pub data Share { during: Span, spells: List<Spell> }

// What the figures of a paddock or a grazing come from. `micros` is all the animals' time there.
pub data Tally { head: Int = 0, micros: i128 = 0, head_weighed: Int = 0, spells: List<Spell> = [] }

// Adds one animal, which counts once however often it came back.
fn Tally.add(edit self, shares: [Share]) {
  @head += 1
  if shares.any(share => not share.spells.is_empty()) { @head_weighed += 1 }
  for share in shares {
    @micros += share.during.length().micros()
    @spells.extend(share.spells)
  }
}

// An unbroken time when the books have at least one animal in the paddock.
pub type Grazing { pub readonly during: Span, pub readonly tally: Tally = Tally {} }

// A paddock's grazings since the books began, oldest first.
pub type History { pub readonly grazings: List<Grazing>, pub readonly tally: Tally = Tally {} }

// `stays` are all that any animal has had in the paddock, in any order.
pub fn History.new(stays: [Span]) -> History {
  var grazed = List<Span>()
  for stay in stays.sorted_by(stay => stay.from) {
    if edit grazed.last() is some(last) and stay.from <= last.to {
      last.to = max(last.to, stay.to)
    } else {
      grazed.push(stay)
    }
  }

  History { grazings: grazed.map(during => Grazing { during }) }
}

// Adds one animal, given all its shares in this paddock.
pub fn History.add(edit self, shares: [Share]) {
  @tally.add(shares)
  for index, in_one in shares.group_by(share => @index_at(share.during.from)) {
    @grazings[index].tally.add(in_one)
  }
}

fn History.index_at(self, moment: Moment) -> Int {
  index = @grazings.partition_point(grazing => grazing.during.to <= moment)
  if not (@grazings.get(index)?.during.has(moment) else false) { panic("a stay has no grazing") }
  index
}

// How long the paddock had been empty when that grazing began, or none if it's the first.
pub fn History.rest_before(self, index: Int) -> Duration? {
  @grazings[index].during.from - (try @grazings.get(index - 1)).during.to
}
