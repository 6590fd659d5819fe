// The route that shows daily gain by paddock.
import error
import format
import json { Json }
import settings
import time { Date }
import server/http { Request }
import server/verbs { Verbs }
import ./access { Manager }
import ./calendar { Calendar }
import ./curves
import ./gain { Gain }
import ./spans { all_time }
import ./state { database, State }
import ./stays { stay_at }
import ./units { Kg, kg_of, KgPerDay }
import ./weights { daily_weights }

pub fn add_routes(edit router: http.Router<Text>) {
  router.with(http.Options { time_limit: 120s }, group => group.read("GET /gain", show))
}

type PeriodDays = Int where 1 <= it <= 90

// Compares the `days` that end on `to` with the same number before them.
data Wanted is http.Query { days: PeriodDays = 7, to: Date? }

data Period { from: Date, to: Date }

data GainView { head: Int, kg_per_day: KgPerDay?, earlier_mean_kg: Kg?, later_mean_kg: Kg? }
GainView is Json { writes_null = true }

data PaddockView { paddock: Text, gain: format.Flat<GainView> }
data Report is Json { earlier: Period, later: Period, herd: GainView, paddocks: List<PaddockView> }

fn show(_: Manager, request: Request, wanted: Wanted) -> Report {
  calendar = settings.Given<Calendar>.get()
  split = calendar.day_or_today(wanted.to, Clock.now()) - wanted.days + 1
  earlier = period(split - wanted.days, wanted.days)
  later = period(split, wanted.days)
  database.read(request, state => {
    gains = add_up(state, calendar, split, wanted.days)
    paddocks =
      gains.paddocks.map((paddock, gain) => PaddockView { paddock, gain: format.Flat(view(gain)) })
    Report { earlier, later, herd: view(gains.herd), paddocks }
  })
}

fn period(first: Int, days: Int) -> Period {
  from = error.check_field("to", time.DayNumber.of(first), "is too early")
  Period { from: Date.from_day_number(from), to: Date.from_day_number(first + days - 1) }
}

data Gains { herd: Gain = Gain {}, paddocks: Map<Text, Gain> }

// A paddock is credited only with weights from one unbroken stay in it. Of an animal's stays, only
// the one at the split can have weights from both periods.
fn add_up(state: State, calendar: Calendar, split: Int, period_days: Int) -> Gains {
  var gains = Gains { paddocks: Map.of(state.paddocks.all().keys(), name => (name, Gain {})) }
  for row in state.animals.all() {
    tag = row.key()
    seen = row.value().seen else continue
    if not (seen.first.at < calendar.start_of(split) <= seen.last.at) { continue }

    days = curves.judged_days(state, calendar, tag, split - period_days, split + period_days - 1)
    gains.herd.add(daily_weights(days, all_time), split)
    if stay_at(state.stays(tag), calendar.start_of(split)) is some(stay) {
      edit in_paddock = gains.paddocks.get(stay.paddock) else panic("paddocks are never removed")
      in_paddock.add(daily_weights(days, stay.during), split)
    }
  }

  gains
}

fn view(gain: Gain) -> GainView {
  GainView {
    head: gain.head,
    kg_per_day: gain.per_day(),
    earlier_mean_kg: if gain.head > 0 { kg_of(gain.earlier_grams / gain.head) } else { none },
    later_mean_kg: if gain.head > 0 { kg_of(gain.later_grams / gain.head) } else { none },
  }
}
