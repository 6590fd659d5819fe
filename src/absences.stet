// Which animals have gone too long without being seen at water. Nothing here knows about platforms,
// so no outage can keep an animal off the lists.
import ./books { Booked }
import ./sightings { Sighting }
import ./spans { end_of_time, Span }
import ./stays { current_stay, Stay }

// Sale times are rough, so a sighting this soon after one doesn't show that the animal stayed.
const time_to_leave = 24h

// An animal missed the truck if the books have it as sold or dead, but it was seen well after that.
pub data Absence { paddock: Text, unseen: Span, missed_the_truck: Bool }

// Returns none unless the animal should be drinking here, and has been unseen for the limit.
pub fn absence_of(booked: Booked, last_seen: Sighting?, limit: Duration, now: Moment) -> Absence? {
  // One that's on the station is absent exactly when it has been unseen for the limit.
  claim if current_stay(booked.stays) is not none {
    (result is not none) == (now - unseen_since(booked.stays, last_seen) >= limit)
  }

  claim if result is some(absence) {
    absence.unseen.to == now
      and now - absence.unseen.from >= limit
      and absence.missed_the_truck == (current_stay(booked.stays) is none)
  }

  absence = if current_stay(booked.stays) is some(stay) {
    unseen = Span { from: unseen_since(booked.stays, last_seen), to: now }
    Absence { paddock: stay.paddock, unseen, missed_the_truck: false }
  } else {
    seen = try seen_after_leaving(booked, last_seen)
    Absence {
      paddock: seen.paddock,
      unseen: Span { from: seen.at, to: now },
      missed_the_truck: true,
    }
  }

  if absence.unseen.length() >= limit { absence } else { none }
}

// The last sighting, or when the animal came to the station if that's later. A move between
// paddocks doesn't count, since a dead beast is moved on paper along with its mob.
fn unseen_since(stays: [Stay], last_seen: Sighting?) -> Moment {
  var arrived = end_of_time
  for stay in reverse stays {
    if stay.during.to != arrived { break }
    arrived = stay.during.from
  }

  max(arrived, last_seen?.at else arrived)
}

// For an animal whose last move took it off the station, a sighting that shows that it stayed.
fn seen_after_leaving(booked: Booked, last_seen: Sighting?) -> Sighting? {
  left_at = (try booked.moves.last()).turn.at
  seen = try last_seen
  if seen.at - left_at >= time_to_leave { seen } else { none }
}
