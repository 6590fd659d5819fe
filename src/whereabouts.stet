// Which paddocks an animal may really be in. The books give it one, but it may have got through a
// fence, and a move of a whole mob may have taken it or missed it without anyone noticing.
import ./spans { end_of_time, Span }
import ./stays { Destination, Stay }

// `with_mob` has no `from` if the move was saved before that was recorded.
pub type News =
  | seen_in(Text)
  | named(to: Destination)                   // A worker listed its tag in a move.
  | with_mob(from: Text?, to: Destination)   // The books moved it along with a whole paddock.
  | without_it(from: Text, to: Destination)  // The books moved a whole paddock, and not it.

pub data Clue { at: Moment, news: News }

// At `start` the animal was in the paddock `first`, or wasn't on the station. `clues` has what was
// heard from then on, in order of time.
pub data Trail { start: Moment, first: Text?, clues: List<Clue> }

// Whether an animal that was really in one paddock could be in the other after this. None is off
// the station.
spec fn could_follow(before: Text?, news: News, after: Text?) -> Bool {
  match news {
    :seen_in(paddock) => after == paddock
    :named(to) => is_at(after, to)
    :with_mob(from, to) => is_at(after, to) or (after == before and before != from)
    :without_it(from, to) => after == before or (is_at(after, to) and before == from)
  }
}

spec fn is_at(place: Text?, destination: Destination) -> Bool {
  if destination is :paddock(name) { place == name } else { place is none }
}

// Whether the animal could really have gone this way. `path` has where it was at first, and then
// after each clue.
pub spec fn fits(path: [Text?], trail: Trail) -> Bool {
  path.size == trail.clues.size + 1
    and path[0] == trail.first
    and every index, clue in trail.clues { could_follow(path[index], clue.news, path[index + 1]) }
}

// The time that it spent at one place on its path.
pub spec fn leg(trail: Trail, index: Int) -> Span {
  Span {
    from: trail.clues.get(index - 1)?.at else trail.start,
    to: trail.clues.get(index)?.at else end_of_time,
  }
}

// Where it may be once this has happened, given where it may have been.
fn places_after(take places: List<Text>, news: News) -> List<Text> {
  // Wherever it really went is kept.
  claim every before: Text? {
    every after: Text {
      if is_among(before, old places) and could_follow(before, news, after) { result.has(after) }
    }
  }

  // A worker who names the animal is believed.
  claim if news is :named(to) {
    every paddock in result { is_at(paddock, to) }
  }

  match news {
    :seen_in(paddock) => also_in(places, :paddock(paddock))
    :named(to) => also_in([], to)
    :with_mob(from, to) => also_in(if places.all(each => each == from) { [] } else { places }, to)
    :without_it(from, to) => if places.has(from) { also_in(places, to) } else { places }
  }
}

spec fn is_among(place: Text?, places: [Text]) -> Bool {
  if place is some(paddock) { places.has(paddock) } else { true }
}

fn also_in(take places: List<Text>, destination: Destination) -> List<Text> {
  if destination is :paddock(name) { places.push_unique(name) }
  places
}

// Every stay that it may have made since the trail's start.
pub fn possible_stays(trail: Trail) -> List<Stay> {
  // However it really went, each of its stays is among them.
  claim every path: List<Text?> {
    if fits(path, trail) {
      every index, place in path {
        if place is some(paddock) { result.has(Stay { paddock, during: leg(trail, index) }) }
      }
    }
  }

  // Each stay costs a look at its paddock's platforms, so no clue may add more than one.
  claim result.size <= trail.clues.size + 1

  var stays = List<Stay>(), places = List<Text>(), from = trail.start
  if trail.first is some(paddock) { places.push(paddock) }
  for done, clue in trail.clues {
    invariant from == leg(trail, done).from
    invariant every path: List<Text?> {
      if fits(path, trail) { is_among(path[done], places) }
    }

    invariant every path: List<Text?> {
      if fits(path, trail) {
        every index in 0..done {
          if path[index] is some(paddock) { stays.has(Stay { paddock, during: leg(trail, index) }) }
        }
      }
    }

    stays.append(stays_in(places, Span { from, to: clue.at }))
    places = places_after(places, clue.news)
    from = clue.at
  }

  stays + stays_in(places, Span { from, to: end_of_time })
}

fn stays_in(places: [Text], during: Span) -> List<Stay> {
  claim every paddock in places { result.has(Stay { paddock, during }) }

  places.map(paddock => Stay { paddock, during })
}
