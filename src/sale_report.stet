// The route that shows when each animal is likely to reach sale weight.
import error
import json { Json }
import settings
import time { Date, DayNumber }
import server/http { Request }
import server/verbs { Verbs }
import ./access { Manager }
import ./books { Books }
import ./calendar { Calendar }
import ./forecast { basis_days, Growth }
import ./paddocks { HerdPage }
import ./roll { Roll }
import ./spans { all_time, Span }
import ./state { database }
import ./stays { current_stay }
import ./units { Grams, grams_of, Kg, kg_of, KgPerDay }
import ./weights { daily_weights }

pub fn add_routes(edit router: http.Router<Text>) {
  router.with(http.Options { time_limit: 120s }, group => group.read("GET /sale-dates", list))
}

data Wanted is http.Query { sale_kg: Kg }

type Status = ready | on_track | not_gaining | too_slow | too_few_weights

data Prospect {
  tag: Text,
  paddock: Text,
  status: Status,
  likely_date: Date? = none,
  kg: Kg? = none,
  weighed_on: Date? = none,
  kg_per_day: KgPerDay? = none,
}

data Prospects { animals: List<Prospect>, next: Text? }
Prospect is Json { writes_null = true }
Prospects is Json { writes_null = true }

fn list(_: Manager, request: Request, wanted: Wanted, herd: HerdPage) -> Prospects {
  sale = error.check_field("sale_kg", grams_of(wanted.sale_kg), "must be 15 to 1800")
  calendar = settings.Given<Calendar>.get()
  today = calendar.day_of(Clock.now())
  basis = Span { from: calendar.start_of(today - basis_days + 1), to: calendar.start_of(today + 1) }
  (roll, paddock_of, next) = database.read(request, state => {
    if herd.paddock is some(name) { paddocks.check_exists(state, "paddock", name) }
    books = Books(state)
    page = state.animals.all().page(herd.cursor, herd.limit, (tag, _) => {
      paddock = try current_stay(books.stays(tag))?.paddock
      if herd.includes(paddock) { some((copy tag, paddock)) } else { none }
    })

    var roll = Roll(state, calendar, basis)
    for (tag, _) in page.items { roll.add(state, tag, books.stays_bearing_on(tag, basis)) }
    (roll, Map.of_pairs(page.items), page.next)
  })

  animals = roll.map(request, animal => {
    (tag, paddock) = (animal.tag, paddock_of[animal.tag])
    match forecast.growth_of(daily_weights(animal.days, animal.stays, all_time), today) {
      some(growth) => prospect(tag, paddock, growth, sale, today)
      none => Prospect { tag, paddock, status: :too_few_weights }
    }
  })

  Prospects { animals, next }
}

fn prospect(tag: Str, paddock: Str, growth: Growth, sale: Grams, today: DayNumber) -> Prospect {
  outlook = forecast.outlook(growth, sale, today)
  Prospect {
    tag,
    paddock,
    status: match outlook {
      :ready => :ready
      :likely_on(_) => :on_track
      :not_gaining => :not_gaining
      :too_slow => :too_slow
    },
    likely_date: if outlook is :likely_on(day) { Date.from_day_number(day) } else { none },
    kg: kg_of(growth.grams),
    weighed_on: Date.from_day_number(growth.day),
    kg_per_day: units.kg_per_day(growth.grams_per_day),
  }
}
