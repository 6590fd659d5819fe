// The route that shows daily gain by paddock.
import error
import format
import json { Json }
import settings
import time { Date }
import server/http { Request }
import server/verbs { Verbs }
import ./access { Manager }
import ./books { Books }
import ./calendar { Calendar }
import ./gain { Gain }
import ./roll { Roll }
import ./spans { all_time, Span }
import ./state { database, State }
import ./stays { Stay, stay_at }
import ./trend { JudgedDay }
import ./units { Kg, KgPerDay }
import ./weights { daily_weights, usable_on }

pub fn add_routes(edit router: http.Router<Text>) {
  router.with(http.Options { time_limit: 120s }, group => group.read("GET /gain", show))
}

type PeriodDays = Int where 1 <= it <= 90

// Compares the `days` that end on `to` with the same number before them.
data Wanted is http.Query { days: PeriodDays = 7, to: Date? }

data Period { from: Date, to: Date }

data GainView { head: Int, kg_per_day: KgPerDay?, earlier_mean_kg: Kg?, later_mean_kg: Kg? }
GainView is Json { writes_null = true }

data PaddockView { paddock: Text, gain: format.Flat<GainView> }
data Report is Json { earlier: Period, later: Period, herd: GainView, paddocks: List<PaddockView> }

fn show(_: Manager, request: Request, wanted: Wanted) -> Report {
  calendar = settings.Given<Calendar>.get()
  split = calendar.day_or_today(wanted.to, Clock.now()) - wanted.days + 1
  earlier = period(split - wanted.days, wanted.days)
  later = period(split, wanted.days)
  split_at = calendar.start_of(split)
  both = Span {
    from: calendar.start_of(split - wanted.days),
    to: calendar.start_of(split + wanted.days),
  }

  (roll, names) = database.read(request, state => {
    (call_roll(state, calendar, both, split_at), state.paddocks.all().keys())
  })

  var gains = Gains { paddocks: Map.of(names, name => (name, Gain {})) }
  roll.for_each(request, animal => {
    gains.add(animal.days, animal.stays, stay_at(animal.stays, split_at), split)
  })

  paddocks =
    gains.paddocks.map((paddock, gain) => PaddockView { paddock, gain: format.Flat(view(gain)) })
  Report { earlier, later, herd: view(gains.herd), paddocks }
}

fn period(first: Int, days: Int) -> Period {
  from = error.check_field("to", time.DayNumber.of(first), "is too early")
  Period { from: Date.from_day_number(from), to: Date.from_day_number(first + days - 1) }
}

// The animals that have been seen on both sides of the split.
fn call_roll(state: State, calendar: Calendar, both_periods: Span, split_at: Moment) -> Roll {
  books = Books(state)
  var roll = Roll(state, calendar, both_periods)
  for row in state.animals.all() {
    seen = row.value().seen else continue
    if seen.first.at < split_at <= seen.last.at {
      roll.add(state, row.key(), books.stays_bearing_on(row.key(), both_periods))
    }
  }

  roll
}

data Gains { herd: Gain = Gain {}, paddocks: Map<Text, Gain> }

// Adds one animal. A paddock is credited only with weights from one unbroken stay in it. Of an
// animal's stays, only the one at the split can have weights from both periods.
fn Gains.add(edit self, days: [JudgedDay], stays: [Stay], stay_at_split: Stay?, split: Int) {
  claim if is_weighed_in_both(days, stays, all_time, split) {
    @herd.head == old @herd.head + 1
  } else {
    @herd == old @herd
  }

  claim every paddock, before in old @paddocks {
    if stay_at_split is some(stay)
        and stay.paddock == paddock
        and is_weighed_in_both(days, stays, stay.during, split) {
      @paddocks.get(paddock)?.head == before.head + 1
    } else {
      @paddocks.get(paddock) == before
    }
  }

  @herd.add(daily_weights(days, stays, all_time), split)
  stay = stay_at_split else return
  edit in_paddock = @paddocks.get(stay.paddock) else panic("paddocks are never removed")
  in_paddock.add(daily_weights(days, stays, stay.during), split)
}

// Whether it has a usable weight from that span on each side of the split.
spec fn is_weighed_in_both(days: [JudgedDay], stays: [Stay], during: Span, split: Int) -> Bool {
  (any day in days {
    day.day < split and not usable_on(day, stays, during).is_empty()
  })
    and any day in days {
      day.day >= split and not usable_on(day, stays, during).is_empty()
    }
}

fn view(gain: Gain) -> GainView {
  GainView {
    head: gain.head,
    kg_per_day: gain.per_day(),
    earlier_mean_kg: gain.mean_kg(gain.earlier_grams),
    later_mean_kg: gain.mean_kg(gain.later_grams),
  }
}
