// Tells an animal's good weights from its spoiled ones, by its own trend.
//
// Each day has a trend of its own, which is a line through the visits around it. The line is fitted
// with medians, so a spoiled weight can't pull it, however far out it is or however early it came.
// But a run of them could tilt it, so the animal's own visits are picked out first.
import time { DayNumber }
import ./units { Grams }

// A day's trend rests on this many days before it, and as many after.
pub const reach_days = 14

// A drink or a feed moves a weight by a few percent. A second animal or a hoof on the ground moves
// it by more.
const tolerance_percent = 6

const min_agreeing_visits = 3

// In grams a day. Cattle don't gain or lose faster than this for weeks on end.
const steepest_slope = 3_000

// A weight is right on a line if it's within this many grams, which allows for rounding.
const rounding = 250

// Any two days' weights are on some line, so it takes three to show a steady one. It takes a week
// of them to rule out chance.
const min_steady_days = 3
const sure_steady_days = 7

// The search for a steady line looks at up to this many visits at a time.
const hand_size = 10

// In grams, what an animal may put on for each whole day that it stays away.
const gain_while_away = 2_000

// These tell noise from a run. They were chosen on simulated cattle, as in trend.tests.
const noise_percent = 10
const most_switches = 6

// One crossing. It has no weight if the platform gave none that an animal could have.
pub data Reading { at: Moment, day: DayNumber, grams: Grams? }

pub type Verdict = accepted | too_heavy | too_light | impossible | unconfirmed

pub fn verdict(grams: Grams?, trend: Grams?) -> Verdict {
  claim (result == :accepted)
    == (grams is some(weight)
      and trend is some(expected)
      and 94 * expected <= 100 * weight <= 106 * expected)

  weight = grams else return :impossible
  expected = trend else return :unconfirmed
  if is_near(weight, expected) {
    :accepted
  } else if weight > expected {
    :too_heavy
  } else {
    :too_light
  }
}

fn is_near(grams: Int, expected: Int) -> Bool {
  (grams - expected).abs() * 100 <= expected * tolerance_percent
}

// Whether both could be near one trend.
fn could_agree(lighter: Int, heavier: Int) -> Bool {
  heavier * (100 - tolerance_percent) <= lighter * (100 + tolerance_percent)
}

// A day on which the animal crossed. It has no trend if too few visits agree on one.
pub data JudgedDay { day: DayNumber, trend: Grams?, readings: List<Reading> }

// Judges the days from `first` to `last`. `readings` are in order of time, and should go
// `reach_days` beyond each end.
pub fn judge(readings: [Reading], first: Int, last: Int) -> List<JudgedDay> {
  // Each day has only its own readings, and none is from outside the days that were asked for.
  claim every day in result {
    first <= day.day <= last and every reading in day.readings { reading.day == day.day }
  }

  visits = visits_in(readings)
  var days = List<JudgedDay>()
  for of_day in readings.chunks_by(reading => reading.day) {
    day = of_day[0].day
    if not (first <= day <= last) { continue }
    start = visits.partition_point(visit => visit.day < day - reach_days)
    end = visits.partition_point(visit => visit.day <= day + reach_days)
    days.push(JudgedDay { day, trend: trend_on(day, visits[start..end]), readings: copy of_day })
  }

  days
}

data Visit { day: DayNumber, grams: Grams }

// `grams` is its height on `day`, and `slope` is in grams a day.
data Line { day: DayNumber, grams: Int, slope: Int }

fn Visit.carried_to(self, day: DayNumber, slope: Int) -> Int { @grams + slope * (day - @day) }

fn Visit.distance_from(self, line: Line) -> Int {
  (@carried_to(line.day, line.slope) - line.grams).abs()
}

fn Visit.is_near(self, line: Line) -> Bool {
  is_near(@carried_to(line.day, line.slope), line.grams)
}

fn Visit.is_on(self, line: Line) -> Bool { @distance_from(line) <= rounding }

// A visit lasts an hour from its first weight, so that a pair who stand on the platform and are
// weighed again and again can't outvote the rest. It ends at midnight, so that a day's visits are
// the same whichever other days were read. It's listed twice if two weights have as good a claim to
// be its own, as when an animal steps halfway on and then crosses.
fn visits_in(readings: [Reading]) -> List<Visit> {
  var visits = List<Visit>(), start = 0
  weighed = readings.filter(reading => reading.grams is not none)
  while weighed.get(start) is some(first) {
    rest = weighed[start..]
    size = rest.find_where(next => next.day != first.day or next.at - first.at >= 1h) else rest.size
    weights = rest[..size].filter_map(reading => reading.grams).sorted()
    (lighter, heavier) = (weights[(size - 1) / 2], weights[size / 2])
    visits.push(Visit { day: first.day, grams: lighter })
    if not could_agree(lighter, heavier) { visits.push(Visit { day: first.day, grams: heavier }) }
    start += size
  }

  visits
}

fn trend_on(day: DayNumber, visits: [Visit]) -> Grams? {
  steady = on_steady_line(visits)
  line = try if steady.is_empty() { fit_past_steps(day, visits) } else { fit(day, steady) }
  is_sure = days_in(steady) >= sure_steady_days or is_confirmed(line, visits)
  if is_sure { Grams.of(line.grams) } else { none }
}

fn days_in(visits: [Visit]) -> Int {
  var days = 0
  for index, visit in visits {
    if index == 0 or visits[index - 1].day != visit.day { days += 1 }
  }

  days
}

// The visits that are right on one line if most are, and otherwise none.
//
// Trying every line on every visit would be slow, so they're dealt into hands. Such a line has most
// of some hand, and so it has two that are half that hand apart, or else the two at its ends.
fn on_steady_line(visits: [Visit]) -> List<Visit> {
  hands = visits.size.ceil_div(hand_size)
  var hand = List<Visit>()
  for first in 0..hands {
    hand.clear()
    for index in first..visits.size by hands { hand.push(visits[index]) }
    apart = hand.size / 2
    for index in 0..=hand.size - apart {
      (earlier, later) = if index + apart < hand.size {
        (index, index + apart)
      } else {
        (0, hand.size - 1)
      }

      line = line_through(hand[earlier], hand[later]) else continue
      if not (has_most(line, hand) and has_most(line, visits)) { continue }
      steady = visits.filter(visit => visit.is_on(line))
      if days_in(steady) >= min_steady_days { return steady }
    }
  }

  []
}

// Returns none unless an animal could grow along it.
fn line_through(earlier: Visit, later: Visit) -> Line? {
  if earlier.day == later.day { return none }
  slope = (later.grams - earlier.grams) / (later.day - earlier.day)
  if slope.abs() > steepest_slope { return none }
  Line { day: earlier.day, grams: earlier.grams, slope }
}

fn has_most(line: Line, visits: [Visit]) -> Bool {
  2 * visits.count(visit => visit.is_on(line)) > visits.size
}

// A step isn't growth. So if most of the visits follow on from each other without one, the line
// goes through just those, and any others that are near it.
fn fit_past_steps(day: DayNumber, visits: [Visit]) -> Line? {
  is_chained = in_longest_chain(visits)
  var chain = List<Visit>()
  for index, visit in visits {
    if is_chained[index] { chain.push(visit) }
  }

  if 2 * chain.size <= visits.size { return fit(day, visits) }
  line = try fit(day, chain)
  if is_just_noise(line, visits, is_chained) { return fit(day, visits) }
  near = visits.filter(visit => visit.is_near(line))
  if near == chain { line } else { fit(day, near) }
}

// Each visit joins the chain whose last weight is nearest, unless it's a step from that. So the
// good weights pick up again after a run of spoiled ones.
fn in_longest_chain(visits: [Visit]) -> List<Bool> {
  var ends = List<Visit>(), sizes = List<Int>()
  chains = visits.map(visit => {
    if ends.find_min_by(end => (visit.grams - end.grams).abs()) is some(nearest)
        and not is_step(ends[nearest], visit) {
      ends[nearest] = visit
      sizes[nearest] += 1
      return nearest
    }

    ends.push(visit)
    sizes.push(1)
    ends.size - 1
  })

  longest = sizes.find_max_by(size => size)
  chains.map(chain => chain == longest)
}

// Very noisy weights form several chains too. But unlike a run, they stay close to the longest
// one's line, and keep leaving that chain and coming back.
fn is_just_noise(line: Line, visits: [Visit], is_chained: [Bool]) -> Bool {
  var switches = 0, was_chained: Bool? = none
  for index, visit in visits {
    if visit.distance_from(line) * 100 > line.grams * noise_percent { continue }
    if was_chained == (not is_chained[index]) { switches += 1 }
    was_chained = is_chained[index]
  }

  switches > most_switches
}

fn is_step(earlier: Visit, later: Visit) -> Bool {
  days_away = max(later.day - earlier.day - 1, 0)
  change = later.grams - earlier.grams
  room = earlier.grams * tolerance_percent / 100
  change < -room or change > room + gain_while_away * days_away
}

// Good weights bunch together and spoiled ones scatter, so the line goes through the middle of the
// largest bunch.
fn fit(day: DayNumber, visits: [Visit]) -> Line? {
  slope = slope_of(visits)
  Line { day, grams: try middle(largest_bunch(carried(visits, day, slope))), slope }
}

// Whether the line has enough of the visits, and either most of them or twice as many as any other
// bunch.
fn is_confirmed(line: Line, visits: [Visit]) -> Bool {
  agreeing = visits.count(visit => visit.is_near(line))
  if agreeing < min_agreeing_visits or not is_borne_out(line, visits) { return false }
  if 2 * agreeing > visits.size { return true }
  others = visits.filter(visit => not visit.is_near(line))
  agreeing >= 2 * largest_bunch(carried(others, line.day, line.slope)).size
}

// A slope that rests on a few visits can carry them anywhere. So two of those near the line have to
// have really weighed about this much or more, and two about this much or less.
fn is_borne_out(line: Line, visits: [Visit]) -> Bool {
  var as_heavy = 0, as_light = 0
  for visit in visits {
    if not visit.is_near(line) { continue }
    is_about = is_near(visit.grams, line.grams)
    if is_about or visit.grams > line.grams { as_heavy += 1 }
    if is_about or visit.grams < line.grams { as_light += 1 }
    if as_heavy >= 2 and as_light >= 2 { return true }
  }

  false
}

// What each visit would have weighed on that day, lightest first.
fn carried(visits: [Visit], day: DayNumber, slope: Int) -> List<Int> {
  var weights = visits.map(visit => visit.carried_to(day, slope))
  weights.sort()
  weights
}

// The longest run of these sorted weights that could all be near one trend.
fn largest_bunch(sorted: [Int]) -> [Int] {
  var start = 0, best = sorted[..0]
  for end, heaviest in sorted {
    while start < end and not could_agree(sorted[start], heaviest) { start += 1 }
    if end + 1 - start > best.size { best = sorted[start..end + 1] }
  }

  best
}

// Pairs each visit in the first half with one in the second, leaves out the pairs that growth can't
// explain, and takes the median of the others' slopes.
fn slope_of(visits: [Visit]) -> Int {
  apart = visits.size / 2
  var slopes = List<Int>()
  for index in 0..visits.size - apart {
    (earlier, later) = (visits[index], visits[index + apart])
    (days, change) = (later.day - earlier.day, later.grams - earlier.grams)
    if days > 0
        and change.abs() <= steepest_slope * days + earlier.grams * tolerance_percent / 100 {
      slopes.push(change / days)
    }
  }

  // A level line settles a tie, and is all there is if nothing shows growth.
  if slopes.size % 2 == 0 { slopes.push(0) }
  slopes.sort()
  (middle(slopes) else panic("there's an odd number")).clamp(-steepest_slope, steepest_slope)
}

// Of an even number it's the lower middle one, since the mean of a good weight and a spoiled one is
// neither.
fn middle(sorted: [Int]) -> Int? { sorted.get((sorted.size - 1) / 2) }
