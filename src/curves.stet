// An animal's growth curve, and the route that shows it.
import error
import json { Json }
import settings
import time { Date }
import server/http { Request }
import server/verbs { Verbs }
import ./access { Worker }
import ./calendar { Calendar }
import ./crossings { Weighing, weighings_of }
import ./spans { all_time, Span }
import ./state { database, State }
import ./tags { read_tag }
import ./thrown_out { ThrownOut }
import ./trend { JudgedDay, reach_days }
import ./units { grams_of, Kg, kg_of }
import ./verdicts { verdict, Verdict }
import ./visits { Reading }
import ./weights

pub fn add_routes(edit router: http.Router<Text>) { router.read("GET /animals/:tag/curve", show) }

// Judges an animal's crossings on the days from `first` to `last`. Verdicts aren't stored, so a
// late report or a discard corrects the ones around it.
pub fn judged_days(
  state: State,
  thrown_out: ThrownOut,
  calendar: Calendar,
  tag: Str,
  first: Int,
  last: Int,
) -> List<JudgedDay> {
  around = Span {
    from: calendar.start_of(first - reach_days),
    to: calendar.start_of(last + reach_days + 1),
  }

  trend.judge(readings_in(weighings_of(state, tag, around), thrown_out, calendar), first, last)
}

fn readings_in(weighings: [Weighing], thrown_out: ThrownOut, calendar: Calendar) -> List<Reading> {
  // There's one for each weighing that isn't thrown out, in the same order, and no other.
  claim result
    == weighings
      .filter(weighing => not thrown_out.holds(weighing.platform, weighing.at))
      .map(weighing => reading_of(weighing, calendar))

  weighings.filter_map(weighing => {
    if thrown_out.has(weighing.platform, weighing.at) { return none }
    reading_of(weighing, calendar)
  })
}

fn reading_of(weighing: Weighing, calendar: Calendar) -> Reading {
  Reading {
    at: weighing.at,
    day: calendar.day_of(weighing.at),
    grams: if weighing.kg is some(kg) { grams_of(kg) } else { none },
  }
}

const usual_days = 90

data Wanted is http.Query { from: Date?, to: Date? }

data ReadingView { at: Moment, kg: Kg?, verdict: Verdict }
data DayView { date: Date, kg: Kg?, trend_kg: Kg?, readings: List<ReadingView> }
data Curve is Json { tag: Text, days: List<DayView> }
ReadingView is Json { writes_null = true }
DayView is Json { writes_null = true }

fn show(_: Worker, request: Request, tag: Str, wanted: Wanted) -> Curve {
  calendar = settings.Given<Calendar>.get()
  known_tag = error.found(read_tag(tag))
  last = calendar.day_or_today(wanted.to, Clock.now())
  first: Int = wanted.from?.day_number() else (last - usual_days + 1)
  error.check(first <= last, "`from` is after `to`")
  database.read(request, state => {
    if not state.animals.has(known_tag) { fail error.not_found() }
    days = judged_days(state, ThrownOut(state), calendar, known_tag, first, last)
    Curve { tag: known_tag, days: days.map(view) }
  })
}

fn view(day: JudgedDay) -> DayView {
  DayView {
    date: Date.from_day_number(day.day),
    kg: weights.weight_on(day, [all_time]).map(grams => kg_of(grams)),
    trend_kg: day.trend.map(grams => kg_of(grams)),
    readings: day.readings.map(reading => ReadingView {
      at: reading.at,
      kg: reading.grams.map(grams => kg_of(grams)),
      verdict: verdict(reading.grams, day.trend),
    }),
  }
}
