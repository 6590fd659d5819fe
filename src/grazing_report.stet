// The route that compares paddocks by their grazings.
import error
import format
import json { Json }
import settings
import time { Date, DayNumber }
import server/http { Request }
import server/verbs { Verbs }
import ./access { Manager }
import ./books { Books }
import ./calendar { Calendar }
import ./curves
import ./grazings { History, Share, Tally }
import ./paddocks
import ./readers { tick }
import ./sightings { Sighting }
import ./spans { Span }
import ./spells { spells_in }
import ./state { database, PaddockName, State }
import ./units { Days, days_of, KgPerDay }

pub fn add_routes(edit router: http.Router<Text>) {
  router.with(http.Options { time_limit: 120s }, group => group.read("GET /grazings", show))
}

const usual_days = 90
const max_days = 366

data Wanted is http.Query { from: Date?, to: Date?, paddock: PaddockName? }

data Figures {
  head: Int,
  head_days: Days,
  head_weighed: Int,
  kg_per_day: KgPerDay?,
  margin: KgPerDay?,
}

Figures is Json { writes_null = true }

data GrazingView { start: Moment, end: Moment?, rest_days: Days?, figures: format.Flat<Figures> }
GrazingView is Json { writes_null = true }

data PaddockView { paddock: Text, figures: format.Flat<Figures>, grazings: List<GrazingView> }
data Report is Json { from: Date, to: Date, paddocks: List<PaddockView> }

fn show(_: Manager, request: Request, wanted: Wanted) -> Report {
  calendar = settings.Given<Calendar>.get()
  now = Clock.now()
  last = calendar.day_or_today(wanted.to, now)
  first = wanted.from?.day_number()
    else error.check_field("to", DayNumber.of(last - usual_days + 1), "is too early")
  error.check(first <= last, "`from` is after `to`")
  error.check(last - first < max_days, "that's over 366 days")

  // The time within the dates that has already passed.
  period = Span { from: calendar.start_of(first), to: min(calendar.start_of(last + 1), now) }
  database.read(request, state => {
    if wanted.paddock is some(name) { paddocks.check_exists(state, "paddock", name) }
    names = state.paddocks.all().keys().filter(name => (wanted.paddock else name) == name)
    histories = add_up(state, calendar, names, period)
    Report {
      from: Date.from_day_number(first),
      to: Date.from_day_number(last),
      paddocks: histories.map((paddock, history) => view(paddock, history, period, now)),
    }
  })
}

// This follows the herd twice, since an old station's stays are too many to keep.
fn add_up(state: State, calendar: Calendar, names: [Text], period: Span) -> Map<Text, History> {
  books = Books(state)
  var histories = find_grazings(state, books, names)
  for row in state.animals.all() {
    tag = row.key()
    stays = books.stays(tag)
      .filter(stay => not stay.during.overlap(period).is_empty() and histories.has(stay.paddock))

    if stays.is_empty() { continue }
    (first, last) = (calendar.day_of(period.from), calendar.day_of(period.to - tick))
    days = curves.judged_days(state, calendar, tag, first, last)
    sightings = sightings_of(state, tag, period)
    for paddock, there in stays.group_by(stay => stay.paddock) {
      histories[paddock].add(there.map(stay => Share {
        during: stay.during.overlap(period),
        spells: spells_in(stay, days, sightings, period),
      }))
    }
  }

  histories
}

fn sightings_of(state: State, tag: Str, period: Span) -> List<Sighting> {
  state.crossings.all()
    .from((tag, period.from))
    .before((tag, period.to))
    .keys()
    .map(((_, at, id)) => {
      platform = state.platforms.get(id) else panic("platforms are never removed")
      Sighting { at, paddock: platform.paddock }
    })
}

// A mob's animals have the same stays, so a set of those is small however large the herd is.
fn find_grazings(state: State, books: Books, names: [Text]) -> Map<Text, History> {
  var by_paddock = Map.of(names, name => (name, Set<Span>()))
  for row in state.animals.all() {
    for stay in books.stays(row.key()) {
      if edit by_paddock.get(stay.paddock) is some(stays) { stays.add(stay.during) }
    }
  }

  Map.of_pairs(by_paddock.map((name, stays) => (name, History(stays.keys()))))
}

fn view(paddock: Str, history: History, period: Span, now: Moment) -> PaddockView {
  var listed = List<GrazingView>()
  for index, grazing in history.grazings {
    if grazing.during.overlap(period).is_empty() { continue }
    listed.push(GrazingView {
      start: grazing.during.from,
      end: if grazing.during.to <= now { grazing.during.to } else { none },
      rest_days: history.rest_before(index).map(rest => days_of(rest.micros())),
      figures: figures_of(grazing.tally),
    })
  }

  PaddockView { paddock, figures: figures_of(history.tally), grazings: listed }
}

fn figures_of(tally: Tally) -> format.Flat<Figures> {
  format.Flat(Figures {
    head: tally.head,
    head_days: days_of(tally.micros),
    head_weighed: tally.head_weighed,
    kg_per_day: spells.kg_per_day(tally.spells),
    margin: spells.margin(tally.spells),
  })
}
