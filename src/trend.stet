// Tells an animal's good weights from its spoiled ones, by its own trend.
//
// Each day has a trend of its own, which is a line through the visits around it. The line is fitted
// with medians, so a spoiled weight can't pull it, however far out it is or however early it came.
import time { DayNumber }
import ./units { Grams }

// A day's trend rests on this many days before it, and as many after.
pub const reach_days = 14

// A drink or a feed moves a weight by a few percent. A second animal or a hoof on the ground moves
// it by more.
const tolerance_percent = 6

const min_agreeing_visits = 3

// In grams a day. Cattle don't gain or lose faster than this for weeks on end.
const steepest_slope = 3_000

// One crossing. It has no weight if the platform gave none that an animal could have.
pub data Reading { at: Moment, day: DayNumber, grams: Grams? }

pub type Verdict = accepted | too_heavy | too_light | impossible | unconfirmed

pub fn verdict(grams: Grams?, trend: Grams?) -> Verdict {
  claim (result == :accepted)
    == (grams is some(weight)
      and trend is some(expected)
      and 94 * expected <= 100 * weight <= 106 * expected)

  weight = grams else return :impossible
  expected = trend else return :unconfirmed
  if is_near(weight, expected) {
    :accepted
  } else if weight > expected {
    :too_heavy
  } else {
    :too_light
  }
}

fn is_near(grams: Int, expected: Int) -> Bool {
  (grams - expected).abs() * 100 <= expected * tolerance_percent
}

// Whether both could be near one trend.
fn could_agree(lighter: Int, heavier: Int) -> Bool {
  heavier * (100 - tolerance_percent) <= lighter * (100 + tolerance_percent)
}

// A day on which the animal crossed. It has no trend if too few visits agree on one.
pub data JudgedDay { day: DayNumber, trend: Grams?, readings: List<Reading> }

// Judges the days from `first` to `last`. `readings` are in order of time, and should go
// `reach_days` beyond each end.
pub fn judge(readings: [Reading], first: Int, last: Int) -> List<JudgedDay> {
  // Each day has only its own readings, and none is from outside the days that were asked for.
  claim every day in result {
    first <= day.day <= last and every reading in day.readings { reading.day == day.day }
  }

  visits = visits_in(readings)
  var days = List<JudgedDay>()
  for of_day in readings.chunks_by(reading => reading.day) {
    day = of_day[0].day
    if not (first <= day <= last) { continue }
    start = visits.partition_point(visit => visit.day < day - reach_days)
    end = visits.partition_point(visit => visit.day <= day + reach_days)
    days.push(JudgedDay { day, trend: trend_on(day, visits[start..end]), readings: copy of_day })
  }

  days
}

// `rival` is a second weight with as good a claim to be the visit's, as when an animal steps
// halfway on and then crosses.
data Visit { day: DayNumber, grams: Grams, rival: Grams? = none }

fn Visit.carried_to(self, day: DayNumber, slope: Int) -> Int { @grams + slope * (day - @day) }

// A visit lasts an hour from its first weight, so that a pair who stand on the platform and are
// weighed again and again can't outvote the rest. It ends at midnight, so that a day's visits are
// the same whichever other days were read.
fn visits_in(readings: [Reading]) -> List<Visit> {
  var visits = List<Visit>(), start = 0
  weighed = readings.filter(reading => reading.grams is not none)
  while weighed.get(start) is some(first) {
    rest = weighed[start..]
    size = rest.find_where(next => next.day != first.day or next.at - first.at >= 1h) else rest.size
    weights = rest[..size].filter_map(reading => reading.grams).sorted()
    (lighter, heavier) = (weights[(size - 1) / 2], weights[size / 2])
    rival = if could_agree(lighter, heavier) { none } else { some(heavier) }
    visits.push(Visit { day: first.day, grams: lighter, rival })
    start += size
  }

  visits
}

// Good weights bunch together and spoiled ones scatter, so the trend is the middle of the largest
// bunch. Returns none unless that has most of the visits, or twice as many as any other. A visit
// with a rival weight counts for both.
fn trend_on(day: DayNumber, visits: [Visit]) -> Grams? {
  slope = slope_of(visits)
  votes = visits + visits.filter_map(visit => Visit { day: visit.day, grams: try visit.rival })
  carried_to_day = votes.map(visit => visit.carried_to(day, slope)).sorted()
  level = try median(copy largest_bunch(carried_to_day))
  others = carried_to_day.filter(grams => not is_near(grams, level))
  agreeing = votes.filter(visit => is_near(visit.carried_to(day, slope), level))
  stands_out = agreeing.size > others.size or agreeing.size >= 2 * largest_bunch(others).size
  is_confirmed = agreeing.size >= min_agreeing_visits and is_borne_out(level, agreeing)
  if is_confirmed and stands_out { Grams.of(level) } else { none }
}

// A slope that rests on a few visits can carry them anywhere. So two of them have to have really
// weighed about this much or more, and two about this much or less.
fn is_borne_out(level: Int, visits: [Visit]) -> Bool {
  visits.count(visit => visit.grams >= level or is_near(visit.grams, level)) >= 2
    and visits.count(visit => visit.grams <= level or is_near(visit.grams, level)) >= 2
}

// The longest run of these sorted weights that could all be near one trend.
fn largest_bunch(sorted: [Int]) -> [Int] {
  var start = 0, best = sorted[..0]
  for end, heaviest in sorted {
    while start < end and not could_agree(sorted[start], heaviest) { start += 1 }
    if end + 1 - start > best.size { best = sorted[start..end + 1] }
  }

  best
}

// Pairs each visit in the first half with one in the second, leaves out the pairs that growth can't
// explain, and takes the median of the others' slopes.
fn slope_of(visits: [Visit]) -> Int {
  apart = visits.size / 2
  var slopes = List<Int>()
  for index in 0..visits.size - apart {
    (earlier, later) = (visits[index], visits[index + apart])
    (days, change) = (later.day - earlier.day, later.grams - earlier.grams)
    if days > 0
        and change.abs() <= steepest_slope * days + earlier.grams * tolerance_percent / 100 {
      slopes.push(change / days)
    }
  }

  // A level line settles a tie, and is all there is if nothing shows growth.
  if slopes.size % 2 == 0 { slopes.push(0) }
  (median(slopes) else panic("there's an odd number")).clamp(-steepest_slope, steepest_slope)
}

// Of an even number it's the lower middle one, since the mean of a good weight and a spoiled one is
// neither.
fn median<T: Ordered + Copy + Owned>(take values: List<T>) -> T? {
  if values.is_empty() { return none }
  values.sort()
  values[(values.size - 1) / 2]
}
