// Groups an animal's readings into visits to the trough, which each have one vote on its trend.
import time { DayNumber }
import ./units { Grams }
import ./verdicts { could_agree }

// One crossing. It has no weight if the platform gave none that an animal could have.
pub data Reading { at: Moment, day: DayNumber, grams: Grams? }

pub data Visit { day: DayNumber, grams: Grams }

// A visit lasts an hour from its first weight, so that a pair who stand on the platform and are
// weighed again and again can't outvote the rest. It ends at midnight, so that a day's visits are
// the same whichever other days were read. It's listed twice if two weights have as good a claim to
// be its own, as when an animal steps halfway on and then crosses.
pub fn visits_in(readings: [Reading]) -> List<Visit> {
  var visits = List<Visit>(), start = 0
  weighed = readings.filter(reading => reading.grams is not none)
  while weighed.get(start) is some(first) {
    rest = weighed[start..]
    size = rest.find_where(next => next.day != first.day or next.at - first.at >= 1h) else rest.size
    weights = rest[..size].filter_map(reading => reading.grams).sorted()
    (lighter, heavier) = (weights[(size - 1) / 2], weights[size / 2])
    visits.push(Visit { day: first.day, grams: lighter })
    if not could_agree(lighter, heavier) { visits.push(Visit { day: first.day, grams: heavier }) }
    start += size
  }

  visits
}

// How many different days these are from. They're in order of time.
pub fn days_in(visits: [Visit]) -> Int {
  var days = 0
  for index, visit in visits {
    if index == 0 or visits[index - 1].day != visit.day { days += 1 }
  }

  days
}
