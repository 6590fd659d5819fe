// The route that shows when each animal is likely to reach sale weight.
import error
import json { Json }
import settings
import time { Date, DayNumber }
import server/http { Request }
import server/verbs { Verbs }
import ./access { Manager }
import ./books { Books }
import ./calendar { Calendar }
import ./curves
import ./forecast { basis_days, Growth }
import ./paddocks { HerdPage }
import ./spans { all_time }
import ./state { database }
import ./stays { current_stay }
import ./thrown_out { ThrownOut }
import ./units { Grams, grams_of, Kg, kg_of, KgPerDay }
import ./weights { daily_weights }

pub fn add_routes(edit router: http.Router<Text>) {
  router.with(http.Options { time_limit: 120s }, group => group.read("GET /sale-dates", list))
}

data Wanted is http.Query { sale_kg: Kg }

type Status = ready | on_track | not_gaining | too_slow | too_few_weights

data Prospect {
  tag: Text,
  paddock: Text,
  status: Status,
  likely_date: Date? = none,
  kg: Kg? = none,
  weighed_on: Date? = none,
  kg_per_day: KgPerDay? = none,
}

data Prospects { animals: List<Prospect>, next: Text? }
Prospect is Json { writes_null = true }
Prospects is Json { writes_null = true }

fn list(_: Manager, request: Request, wanted: Wanted, herd: HerdPage) -> Prospects {
  sale = error.check_field("sale_kg", grams_of(wanted.sale_kg), "must be 15 to 1800")
  calendar = settings.Given<Calendar>.get()
  today = calendar.day_of(Clock.now())
  database.read(request, state => {
    if herd.paddock is some(name) { paddocks.check_exists(state, "paddock", name) }
    books = Books(state)
    thrown_out = ThrownOut(state)
    page = state.animals.all().page(herd.cursor, herd.limit, (tag, _) => {
      stays = books.stays(tag)
      paddock = try current_stay(stays)?.paddock
      if not herd.includes(paddock) { return none }
      days = curves.judged_days(state, thrown_out, calendar, tag, today - basis_days + 1, today)
      some(match forecast.growth_of(daily_weights(days, stays, all_time), today) {
        some(growth) => prospect(tag, paddock, growth, sale, today)
        none => Prospect { tag, paddock, status: :too_few_weights }
      })
    })

    Prospects { animals: page.items, next: page.next }
  })
}

fn prospect(tag: Str, paddock: Str, growth: Growth, sale: Grams, today: DayNumber) -> Prospect {
  outlook = forecast.outlook(growth, sale, today)
  Prospect {
    tag,
    paddock,
    status: match outlook {
      :ready => :ready
      :likely_on(_) => :on_track
      :not_gaining => :not_gaining
      :too_slow => :too_slow
    },
    likely_date: if outlook is :likely_on(day) { Date.from_day_number(day) } else { none },
    kg: kg_of(growth.grams),
    weighed_on: Date.from_day_number(growth.day),
    kg_per_day: units.kg_per_day(growth.grams_per_day),
  }
}
