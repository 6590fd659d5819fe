// The route that compares paddocks by their grazings.
import error
import format
import json { Json }
import settings
import time { Date, DayNumber }
import server/http { Request }
import server/verbs { Verbs }
import ./access { Manager }
import ./books { Books }
import ./calendar { Calendar }
import ./grazings { History, Share, Tally }
import ./paddocks
import ./roll { Roll, Weighed }
import ./sightings { Sighting }
import ./spans { Span }
import ./spells { spells_in }
import ./state { database, PaddockName, State }
import ./stays { Stay }
import ./units { Days, days_of, KgPerDay }

pub fn add_routes(edit router: http.Router<Text>) {
  router.with(http.Options { time_limit: 120s }, group => group.read("GET /grazings", show))
}

const usual_days = 90
const max_days = 366

data Wanted is http.Query { from: Date?, to: Date?, paddock: PaddockName? }

data Figures {
  head: Int,
  head_days: Days,
  head_weighed: Int,
  kg_per_day: KgPerDay?,
  margin: KgPerDay?,
}

Figures is Json { writes_null = true }

data GrazingView { start: Moment, end: Moment?, rest_days: Days?, figures: format.Flat<Figures> }
GrazingView is Json { writes_null = true }

data PaddockView { paddock: Text, figures: format.Flat<Figures>, grazings: List<GrazingView> }
data Report is Json { from: Date, to: Date, paddocks: List<PaddockView> }

fn show(_: Manager, request: Request, wanted: Wanted) -> Report {
  calendar = settings.Given<Calendar>.get()
  now = Clock.now()
  last = calendar.day_or_today(wanted.to, now)
  first = wanted.from?.day_number()
    else error.check_field("to", DayNumber.of(last - usual_days + 1), "is too early")
  error.check(first <= last, "`from` is after `to`")
  error.check(last - first < max_days, "that's over 366 days")

  // The time within the dates that has already passed.
  period = Span { from: calendar.start_of(first), to: min(calendar.start_of(last + 1), now) }
  (roll, empty) = database.read(request, state => {
    if wanted.paddock is some(name) { paddocks.check_exists(state, "paddock", name) }
    call_roll(state, calendar, wanted.paddock, period)
  })

  var histories = empty
  roll.map_with_sightings(
    request,
    (animal, sightings) => shares_of(animal, sightings, period),
    by_paddock => {
      for paddock, shares in by_paddock { histories[paddock].add(shares) }
    },
  )

  request.compute(() => Report {
    from: Date.from_day_number(first),
    to: Date.from_day_number(last),
    paddocks: histories.map((paddock, history) => view(paddock, history, period, now)),
  })
}

// The paddocks' grazings are from the same moment as the roll, so that a move that's posted
// meanwhile can't leave a stay without its grazing.
fn call_roll(
  state: State,
  calendar: Calendar,
  only: Text?,
  period: Span,
) -> (Roll, Map<Text, History>) {
  books = Books(state)
  var roll = Roll(state, calendar, period), stays = Set<Stay>()
  for row in state.animals.all() {
    var in_period = List<Stay>()
    for stay in books.stays(row.key()) {
      if only is some(name) and stay.paddock != name { continue }
      stays.add(stay)

      // Each stay on the roll counts the animal in its paddock's `head`, so it has to have time in
      // the period. Spells go by their own stay alone, so no other stay's first 24 hours matter.
      if not stay.during.overlap(period).is_empty() { in_period.push(stay) }
    }

    if not in_period.is_empty() { roll.add(state, row.key(), in_period) }
  }

  names = state.paddocks.all().keys().filter(name => (only else name) == name)
  by_paddock = stays.keys().group_by(stay => stay.paddock)
  histories = Map.of(names, name => {
    (name, History((by_paddock.get(name) else []).map(stay => stay.during)))
  })

  (roll, histories)
}

// One animal's shares, by paddock.
fn shares_of(animal: Weighed, sightings: [Sighting], period: Span) -> Map<Text, List<Share>> {
  var shares = Map<Text, List<Share>>()
  for stay in animal.stays {
    shares.get_or_insert(stay.paddock, []).push(Share {
      during: stay.during.overlap(period),
      spells: spells_in(stay, animal.days, sightings, period),
    })
  }

  shares
}

fn view(paddock: Str, history: History, period: Span, now: Moment) -> PaddockView {
  var listed = List<GrazingView>()
  for index, grazing in history.grazings {
    if grazing.during.overlap(period).is_empty() { continue }
    listed.push(GrazingView {
      start: grazing.during.from,
      end: if grazing.during.to <= now { grazing.during.to } else { none },
      rest_days: history.rest_before(index).map(rest => days_of(rest.micros())),
      figures: figures_of(grazing.tally),
    })
  }

  PaddockView { paddock, figures: figures_of(history.tally), grazings: listed }
}

fn figures_of(tally: Tally) -> format.Flat<Figures> {
  format.Flat(Figures {
    head: tally.head,
    head_days: days_of(tally.micros),
    head_weighed: tally.head_weighed,
    kg_per_day: spells.kg_per_day(tally.spells),
    margin: spells.margin(tally.spells),
  })
}
