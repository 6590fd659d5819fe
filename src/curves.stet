// An animal's growth curve, and the route that shows it.
import error
import json { Json }
import settings
import time { Date }
import server/http { Request }
import server/verbs { Verbs }
import ./access { Worker }
import ./calendar { Calendar }
import ./spans { all_time }
import ./state { Crossing, database, State }
import ./tags { read_tag }
import ./thrown_out { ThrownOut }
import ./trend { JudgedDay, reach_days }
import ./units { grams_of, Kg, kg_of }
import ./verdicts { verdict, Verdict }
import ./visits { Reading }
import ./weights

pub fn add_routes(edit router: http.Router<Text>) { router.read("GET /animals/:tag/curve", show) }

// Judges an animal's crossings on the days from `first` to `last`. Verdicts aren't stored, so a
// late report or a discard corrects the ones around it.
pub fn judged_days(
  state: State,
  thrown_out: ThrownOut,
  calendar: Calendar,
  tag: Str,
  first: Int,
  last: Int,
) -> List<JudgedDay> {
  rows = state.crossings.all()
    .from((tag, calendar.start_of(first - reach_days)))
    .before((tag, calendar.start_of(last + reach_days + 1)))

  trend.judge(readings_in(rows.to_list(), thrown_out, calendar), first, last)
}

// A crossing with its tag, time and platform.
type CrossingRow = ((Text, Moment, Text), Crossing)

// No other code reads a saved weight.
fn readings_in(rows: [CrossingRow], thrown_out: ThrownOut, calendar: Calendar) -> List<Reading> {
  // There's one for each crossing that isn't thrown out, in the same order, and no other.
  claim result == rows
    .filter(row => not thrown_out.holds(row.0.2, row.0.1))
    .map(row => reading_of(row, calendar))

  rows.filter_map(row => {
    (_, at, platform) = row.0
    if thrown_out.has(platform, at) { none } else { reading_of(row, calendar) }
  })
}

fn reading_of(row: CrossingRow, calendar: Calendar) -> Reading {
  ((_, at, _), crossing) = row
  Reading {
    at,
    day: calendar.day_of(at),
    grams: if crossing.kg is some(kg) { grams_of(kg) } else { none },
  }
}

const usual_days = 90

data Wanted is http.Query { from: Date?, to: Date? }

data ReadingView { at: Moment, kg: Kg?, verdict: Verdict }
data DayView { date: Date, kg: Kg?, trend_kg: Kg?, readings: List<ReadingView> }
data Curve is Json { tag: Text, days: List<DayView> }
ReadingView is Json { writes_null = true }
DayView is Json { writes_null = true }

fn show(_: Worker, request: Request, tag: Str, wanted: Wanted) -> Curve {
  calendar = settings.Given<Calendar>.get()
  known_tag = error.found(read_tag(tag))
  last = calendar.day_or_today(wanted.to, Clock.now())
  first: Int = wanted.from?.day_number() else (last - usual_days + 1)
  error.check(first <= last, "`from` is after `to`")
  database.read(request, state => {
    if not state.animals.has(known_tag) { fail error.not_found() }
    days = judged_days(state, ThrownOut(state), calendar, known_tag, first, last)
    Curve { tag: known_tag, days: days.map(view) }
  })
}

fn view(day: JudgedDay) -> DayView {
  DayView {
    date: Date.from_day_number(day.day),
    kg: weights.weight_on(day, [all_time]).map(grams => kg_of(grams)),
    trend_kg: day.trend.map(grams => kg_of(grams)),
    readings: day.readings.map(reading => ReadingView {
      at: reading.at,
      kg: reading.grams.map(grams => kg_of(grams)),
      verdict: verdict(reading.grams, day.trend),
    }),
  }
}
