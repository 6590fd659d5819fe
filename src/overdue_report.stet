// The route that lists the animals that haven't been seen at water.
import json { Json }
import settings
import server/http { Request }
import server/verbs { Verbs }
import ./access { Worker }
import ./sightings { Sighting }
import ./spans { end_of_time, Span }
import ./state { database, Platform, State }
import ./stays { current_stay, Stay, stay_at }
import ./watering { Presence, Watch }
import ./whereabouts { Clue, News }

pub fn add_routes(edit router: http.Router<Text>) {
  router.with(http.Options { time_limit: 120s }, group => group.read("GET /overdue", list))
}

// How long an animal may go without water.
pub data Limit { hours: Int }

pub fn Limit.from_settings() -> Limit { Limit { hours: settings.int("OVERDUE_HOURS", 1) else 48 } }

// An animal may go back to any trough that it used in this time before it was last seen.
const straying_remembered = 14 * 24h

data Unseen {
  tag: Text,
  paddock: Text,
  last_seen: Sighting?,
  hours_unseen: Int,
  watched: Span? = none,
}

Unseen is Json { writes_null = true }

data Report is Json { limit_hours: Int, overdue: List<Unseen> = [], unknown: List<Unseen> = [] }

fn list(_: Worker, request: Request) -> Report {
  limit = settings.Given<Limit>.get()
  now = Clock.now()
  database.read(request, state => report(state, limit, now))
}

fn report(state: State, limit: Limit, now: Moment) -> Report {
  var found = Report { limit_hours: limit.hours }
  for row in state.animals.all() {
    (tag, last_seen) = (row.key(), row.value().seen?.last)
    stays = state.stays(tag)
    paddock = current_stay(stays)?.paddock else continue
    unseen = Span { from: unseen_since(stays, last_seen), to: now }
    if unseen.length() < 1h * limit.hours { continue }  // So most animals' crossings aren't read.

    animal = Unseen { tag, paddock, last_seen, hours_unseen: unseen.length() / 1h }
    start = unseen.from - straying_remembered
    places =
      whereabouts.possible_stays(start, stay_at(stays, start)?.paddock, clues(state, tag, start))
    match watering.standing(unseen, presences(state, places, unseen), 1h * limit.hours) {
      :fine => {}
      :overdue(watched) => found.overdue.push(Unseen { ..animal, watched })
      :unknown => found.unknown.push(animal)
    }
  }

  found.overdue.sort_by(animal => -animal.hours_unseen)
  found.unknown.sort_by(animal => -animal.hours_unseen)
  found
}

// The last sighting, or when the animal came to the station if that's later. A move between
// paddocks doesn't count, since a dead beast is moved on paper along with its mob.
fn unseen_since(stays: [Stay], last_seen: Sighting?) -> Moment {
  var arrived = end_of_time
  for stay in reverse stays {
    if stay.during.to != arrived { break }
    arrived = stay.during.from
  }

  max(arrived, last_seen?.at else arrived)
}

// What has been heard of the animal since `start`. Moves at the same time are in the order posted,
// and come before a sighting at that time, as they do in the books.
fn clues(state: State, tag: Str, start: Moment) -> List<Clue> {
  var moves = List<((Moment, Text), News)>()
  for ((_, at, id), move) in state.moves.all().under(tag).from((tag, start)).to_list() {
    from = state.mob_moves.get((at, id))?.from
    moves.push(((at, id), if move.names_it { :named(move.to) } else { :with_mob(from, move.to) }))
  }

  for ((at, id), mob) in state.mob_moves.all().from(start).to_list() {
    if not state.moves.has((tag, at, id)) { moves.push(((at, id), :without_it(mob.from, mob.to))) }
  }

  var found = moves.sorted_by(((key, _)) => key).map((((at, _), news)) => Clue { at, news })
  for (_, at, id) in state.crossings.all().under(tag).from((tag, start)).keys() {
    platform = state.platforms.get(id) else panic("platforms are never removed")
    found.push(Clue { at, news: :seen_in(platform.paddock) })
  }

  found.sorted_by(clue => clue.at)
}

fn presences(state: State, places: [Stay], unseen: Span) -> List<Presence> {
  places.filter_map(place => {
    during = place.during.overlap(unseen)
    if during.to <= during.from { return none }
    Presence { during, platforms: watches(state, place.paddock, during) }
  })
}

fn watches(state: State, paddock: Str, during: Span) -> List<Watch> {
  state.platforms.all_with_key(it => it.paddock, paddock).to_list().map(((id, platform)) => Watch {
    service: service(platform, state.uptime.watched_from(id)),
    watched: state.uptime.touching(id, during),
  })
}

// A platform may be added after it began work, so its reports count as well as its `since`.
fn service(platform: Platform, first_report: Moment?) -> Span {
  Span {
    from: min(platform.since, first_report else platform.since),
    to: platform.retired_at else end_of_time,
  }
}
