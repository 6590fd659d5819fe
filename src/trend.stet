// Finds an animal's trend on each day, which is a line through its own visits around that day.
// src/verdicts.stet then judges each weight by it.
import time { DayNumber }
import ./chains { chain_line }
import ./lines { fit, Line }
import ./steady_lines { on_steady_line }
import ./units { Grams }
import ./verdicts { is_near }
import ./visits { days_in, Reading, Visit, visits_in }

// A day's trend rests on this many days before it, and as many after.
pub const reach_days = 14

// A steady line with weights on this many days can't be chance, so it needs no more evidence.
const days_beyond_chance = 7

const min_agreeing_visits = 3

// A day on which the animal crossed. It has no trend if too few visits agree on one.
pub data JudgedDay { day: DayNumber, trend: Grams?, readings: List<Reading> }

// Judges the days from `first` to `last`. `readings` are in order of time, and should go
// `reach_days` beyond each end.
pub fn judge(readings: [Reading], first: Int, last: Int) -> List<JudgedDay> {
  // Each day has only its own readings, and none is from outside the days that were asked for.
  claim every day in result {
    first <= day.day <= last and every reading in day.readings { reading.day == day.day }
  }

  visits = visits_in(readings)
  var days = List<JudgedDay>()
  for of_day in readings.chunks_by(reading => reading.day) {
    day = of_day[0].day
    if not (first <= day <= last) { continue }
    start = visits.partition_point(visit => visit.day < day - reach_days)
    end = visits.partition_point(visit => visit.day <= day + reach_days)
    days.push(JudgedDay { day, trend: trend_on(day, visits[start..end]), readings: copy of_day })
  }

  days
}

// One spoiled weight can't pull a line, but a run of them could tilt it. So the animal's own visits
// are picked out first, by the first of three ways that applies.
fn trend_on(day: DayNumber, visits: [Visit]) -> Grams? {
  // 1. If most visits are right on one line, those are its own, however the others fall.
  if on_steady_line(visits) is some(steady) {
    line = try fit(day, steady)
    if days_in(steady) >= days_beyond_chance { return Grams.of(line.grams) }
    return height_if_believed(line, visits)
  }

  // 2. Gut fill usually hides such a line, but a run still shows by the step where it begins.
  if chain_line(day, visits) is some(line) { return height_if_believed(line, visits) }

  // 3. Otherwise the spoiled weights are scattered or lost in noise, and the medians have to do.
  height_if_believed(try fit(day, visits), visits)
}

// Any visits at all have a line, so it's the trend only if they give enough evidence for it.
fn height_if_believed(line: Line, visits: [Visit]) -> Grams? {
  if wins_the_vote(line, visits) and was_really_weighed(line, visits) {
    Grams.of(line.grams)
  } else {
    none
  }
}

// Whether the line has enough of the visits, and either most of them or twice as many as any rival.
fn wins_the_vote(line: Line, visits: [Visit]) -> Bool {
  agreeing = visits.count(visit => line.passes_near(visit))
  if agreeing < min_agreeing_visits { return false }
  2 * agreeing > visits.size
    or agreeing >= 2 * line.most_alongside(visits.filter(visit => not line.passes_near(visit)))
}

// A slope that rests on a few visits can carry them anywhere. So two of those near the line have to
// have really weighed about this much or more, and two about this much or less.
fn was_really_weighed(line: Line, visits: [Visit]) -> Bool {
  var as_heavy = 0, as_light = 0
  for visit in visits {
    if not line.passes_near(visit) { continue }
    is_about = is_near(visit.grams, line.grams)
    if is_about or visit.grams > line.grams { as_heavy += 1 }
    if is_about or visit.grams < line.grams { as_light += 1 }
    if as_heavy >= 2 and as_light >= 2 { return true }
  }

  false
}
