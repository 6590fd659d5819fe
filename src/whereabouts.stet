// Which paddocks an animal may really be in. The books give it one, but it may have got through a
// fence or been missed at a muster, and then been taken with another mob, without anyone noticing.
import ./spans { end_of_time, Span }
import ./stays { Destination, Stay }

// `with_mob` has no `from` if the move was saved before that was recorded.
pub type News =
  | seen_in(Text)
  | named(to: Destination)                   // A worker listed its tag in a move.
  | with_mob(from: Text?, to: Destination)   // The books moved it along with a whole paddock.
  | without_it(from: Text, to: Destination)  // The books moved a whole paddock, and not it.

pub data Clue { at: Moment, news: News }

// At `start` the animal was in the paddock `first`, or wasn't on the station. `clues` has what was
// heard from then on, in order of time.
pub data Trail { start: Moment, first: Text?, clues: List<Clue> }

// Where an animal really is. It has no paddock if it's off the station. `is_missed` is true if it's
// there only because a muster missed it.
pub data Place { paddock: Text?, is_missed: Bool }

// Whether an animal that was really in one place could be in the other after this. It may go
// straight back from a trough where it was seen, unless it had been missed. Any muster may miss it.
spec fn could_follow(before: Place, news: News, after: Place) -> Bool {
  has_stayed = after.paddock == before.paddock
  match news {
    :seen_in(paddock) =>
      not after.is_missed and (after.paddock == paddock or (has_stayed and not before.is_missed))
    :named(to) => not after.is_missed and is_at(after.paddock, to)
    :with_mob(from, to) => (not after.is_missed and is_at(after.paddock, to))
      or (has_stayed and after.is_missed == (before.is_missed or before.paddock == from))
    :without_it(from, to) => after.is_missed == before.is_missed
      and (has_stayed or (is_at(after.paddock, to) and before.paddock == from))
  }
}

spec fn is_at(paddock: Text?, destination: Destination) -> Bool {
  if destination is :paddock(name) { paddock == name } else { paddock is none }
}

// Whether the animal could really have gone this way. `path` has where it was at first, and then
// after each clue.
pub spec fn fits(path: [Place], trail: Trail) -> Bool {
  path.size == trail.clues.size + 1
    and path[0].paddock == trail.first
    and not path[0].is_missed
    and every index, clue in trail.clues { could_follow(path[index], clue.news, path[index + 1]) }
}

// The time that it spent at one place on its path.
pub spec fn leg(trail: Trail, index: Int) -> Span {
  Span {
    from: trail.clues.get(index - 1)?.at else trail.start,
    to: trail.clues.get(index)?.at else end_of_time,
  }
}

pub spec fn is_in_order(clues: [Clue]) -> Bool {
  every later in 1..clues.size { clues[later - 1].at <= clues[later].at }
}

pub spec fn has_stay(stays: [Stay], paddock: Str, moment: Moment) -> Bool {
  any stay in stays { stay.paddock == paddock and stay.during.has(moment) }
}

// The stays that it may have made so far. `since` has each paddock where it may still be, and when
// that stay began.
data Places { ended: List<Stay> = [], since: Map<Text, Moment> = Map() }

spec fn Places.cover(self, paddock: Str, moment: Moment) -> Bool {
  has_stay(@ended, paddock, moment) or (@since.get(paddock) is some(from) and from <= moment)
}

spec fn Places.all_began_by(self, moment: Moment) -> Bool {
  every _, from in @since { from <= moment }
}

spec fn Places.count(self) -> Int { @ended.size + @since.size }

fn Places.may_enter(edit self, destination: Destination, at: Moment) {
  if destination is :paddock(name) and not @since.has(name) { @since[name] = at }
}

fn Places.end_all(edit self, at: Moment) {
  claim @since.is_empty() and @ended.size == old @ended.size + old @since.size
  claim every paddock: Text {
    every moment: Moment {
      if moment < at and (old self).cover(paddock, moment) { has_stay(@ended, paddock, moment) }
    }
  }

  @ended.append(@since.map((paddock, from) => Stay { paddock, during: Span { from, to: at } }))
  @since.clear()
}

// `if_missed` has the stays that it may have made only because a muster missed it.
data Search { anyway: Places = Places {}, if_missed: Places = Places {} }

spec fn Search.allows(self, place: Place) -> Bool {
  if place.paddock is some(paddock) {
    @anyway.since.has(paddock) or (place.is_missed and @if_missed.since.has(paddock))
  } else {
    true
  }
}

spec fn Search.covers(self, place: Place, moment: Moment) -> Bool {
  if place.paddock is some(paddock) {
    @anyway.cover(paddock, moment) or (place.is_missed and @if_missed.cover(paddock, moment))
  } else {
    true
  }
}

fn Search.hear(edit self, clue: Clue) {
  // Wherever it really went is kept, and so is wherever it may have been before.
  claim every before: Place {
    every after: Place {
      if (old self).allows(before) and could_follow(before, clue.news, after) { @allows(after) }
    }
  }

  claim every place: Place {
    every moment: Moment {
      if moment < clue.at and (old self).covers(place, moment) { @covers(place, moment) }
    }
  }

  // A worker who names the animal is believed.
  claim if clue.news is :named(to) {
    every paddock, _ in @anyway.since { is_at(paddock, to) }
  }

  // That, or a sighting anywhere, shows that it isn't where a muster left it.
  claim if clue.news is :named(_) | :seen_in(_) { @if_missed.since.is_empty() }

  claim every moment: Moment {
    if clue.at <= moment and (old self).all_began_by(moment) { @all_began_by(moment) }
  }

  claim @anyway.count() <= (old @anyway).count() + 1
  claim @if_missed.count() <= (old @if_missed).count() + 1

  match clue.news {
    :seen_in(paddock) => {
      @if_missed.end_all(clue.at)
      @anyway.may_enter(:paddock(paddock), clue.at)
    }
    :named(to) => {
      @if_missed.end_all(clue.at)
      @anyway.end_all(clue.at)
      @anyway.may_enter(to, clue.at)
    }
    :with_mob(from, to) => {
      if from is some(mustered) and @anyway.since.all((paddock, _) => paddock == mustered) {
        @anyway.end_all(clue.at)
        @if_missed.may_enter(:paddock(mustered), clue.at)
      }

      @anyway.may_enter(to, clue.at)
    }
    :without_it(from, to) => if @anyway.since.has(from) {
      @anyway.may_enter(to, clue.at)
    } else if @if_missed.since.has(from) {
      @if_missed.may_enter(to, clue.at)
    }
  }
}

spec fn Search.all_began_by(self, moment: Moment) -> Bool {
  @anyway.all_began_by(moment) and @if_missed.all_began_by(moment)
}

pub data PossibleStays { anyway: List<Stay>, if_missed: List<Stay> }

// Every stay that it may have made from the trail's start until `now`.
pub fn possible_stays(trail: Trail, now: Moment) -> PossibleStays {
  proved require is_in_order(trail.clues)

  // However it really went, it was always in one of them.
  claim every path: List<Place> {
    if fits(path, trail) {
      every index, place in path {
        every moment: Moment {
          if place.paddock is some(paddock)
              and leg(trail, index).has(moment)
              and trail.start <= moment < now {
            has_stay(result.anyway, paddock, moment)
              or (place.is_missed and has_stay(result.if_missed, paddock, moment))
          }
        }
      }
    }
  }

  // Each stay costs a look at its paddock's platforms, so no clue may add more than one of a kind.
  claim result.anyway.size <= trail.clues.size + 1 and result.if_missed.size <= trail.clues.size

  var search = Search {}
  if trail.first is some(paddock) { search.anyway.since[paddock] = trail.start }
  for done, clue in trail.clues {
    invariant search.all_began_by(max(trail.start, leg(trail, done).from))
    invariant every index in 0..done { trail.clues[index].at <= leg(trail, done).from }
    invariant every path: List<Place> {
      if fits(path, trail) { search.allows(path[done]) }
    }

    invariant every path: List<Place> {
      if fits(path, trail) {
        every index in 0..done {
          every moment: Moment {
            if leg(trail, index).has(moment) and trail.start <= moment {
              search.covers(path[index], moment)
            }
          }
        }
      }
    }

    search.hear(clue)
  }

  search.anyway.end_all(now)
  search.if_missed.end_all(now)
  PossibleStays { anyway: search.anyway.ended, if_missed: search.if_missed.ended }
}
