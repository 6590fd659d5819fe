// When an animal was at water. Nothing here knows about weights, so a bad one can't hide a
// sighting.

pub data Sighting { at: Moment, paddock: Text }

// An animal's first and last sightings.
pub data Seen { first: Sighting, last: Sighting }

// The paddock's name settles a tie, so that the order of arrival never matters.
fn Sighting.is_before(self, other: Sighting) -> Bool {
  @at < other.at or (@at == other.at and @paddock < other.paddock)
}

pub fn including(seen: Seen?, sighting: Sighting) -> Seen {
  claim result.first.at <= sighting.at <= result.last.at
  claim if seen is some(was) {
    result.first.at == min(was.first.at, sighting.at)
      and result.last.at == max(was.last.at, sighting.at)
  } else {
    result.first == sighting and result.last == sighting
  }

  was = seen else return Seen { first: sighting, last: sighting }
  Seen {
    first: if sighting.is_before(was.first) { sighting } else { was.first },
    last: if was.last.is_before(sighting) { sighting } else { was.last },
  }
}

test "sightings may arrive in either order" (seen: Seen?, a: Sighting, b: Sighting) {
  expect including(including(seen, a), b) == including(including(seen, b), a)
}
