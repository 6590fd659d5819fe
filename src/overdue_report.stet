// The route that lists the animals that haven't been seen at water.
import json { Json }
import settings
import server/http { Request }
import server/verbs { Verbs }
import ./access { Worker }
import ./sightings { Sighting }
import ./spans { end_of_time, Span }
import ./state { database, Platform, State }
import ./stays { current_stay, Stay, stay_at }
import ./watering { Presence, Watch }

pub fn add_routes(edit router: http.Router<Text>) {
  router.with(http.Options { time_limit: 120s }, group => group.read("GET /overdue", list))
}

// How long an animal may go without water.
pub data Limit { hours: Int }

pub fn Limit.from_settings() -> Limit { Limit { hours: settings.int("OVERDUE_HOURS", 1) else 48 } }

data Unseen {
  tag: Text,
  paddock: Text,
  last_seen: Sighting?,
  hours_unseen: Int,
  watched: Span? = none,
}

Unseen is Json { writes_null = true }

data Report is Json { limit_hours: Int, overdue: List<Unseen> = [], unknown: List<Unseen> = [] }

fn list(_: Worker, request: Request) -> Report {
  limit = settings.Given<Limit>.get()
  now = Clock.now()
  database.read(request, state => report(state, limit, now))
}

fn report(state: State, limit: Limit, now: Moment) -> Report {
  var found = Report { limit_hours: limit.hours }
  for row in state.animals.all() {
    (tag, last_seen) = (row.key(), row.value().seen?.last)
    stays = state.stays(tag)
    paddock = current_stay(stays)?.paddock else continue
    unseen = Span { from: unseen_since(stays, last_seen), to: now }
    animal = Unseen { tag, paddock, last_seen, hours_unseen: unseen.length() / 1h }
    match watering.standing(unseen, presences(state, stays, last_seen, unseen), 1h * limit.hours) {
      :fine => {}
      :overdue(watched) => found.overdue.push(Unseen { ..animal, watched })
      :unknown => found.unknown.push(animal)
    }
  }

  found.overdue.sort_by(animal => -animal.hours_unseen)
  found.unknown.sort_by(animal => -animal.hours_unseen)
  found
}

// The last sighting, or when the animal came to the station if that's later. A move between
// paddocks doesn't count, since a dead beast is moved on paper along with its mob.
fn unseen_since(stays: [Stay], last_seen: Sighting?) -> Moment {
  var arrived = end_of_time
  for stay in reverse stays {
    if stay.during.to != arrived { break }
    arrived = stay.during.from
  }

  max(arrived, last_seen?.at else arrived)
}

fn presences(state: State, stays: [Stay], last_seen: Sighting?, unseen: Span) -> List<Presence> {
  var places = copy stays

  // An animal that was last seen through the fence may be on either side, until it's next moved.
  if last_seen is some(seen)
      and stay_at(stays, seen.at) is some(stay)
      and stay.paddock != seen.paddock {
    places.push(Stay { paddock: seen.paddock, during: stay.during })
  }

  places.filter_map(place => {
    during = place.during.overlap(unseen)
    if during.to <= during.from { return none }
    Presence { during, platforms: watches(state, place.paddock, during) }
  })
}

fn watches(state: State, paddock: Str, during: Span) -> List<Watch> {
  state.platforms.all_with_key(it => it.paddock, paddock).to_list().map(((id, platform)) => Watch {
    service: service(platform, state.uptime.watched_from(id)),
    watched: state.uptime.touching(id, during),
  })
}

// A platform may be added after it began work, so its reports count as well as its `since`.
fn service(platform: Platform, first_report: Moment?) -> Span {
  Span {
    from: min(platform.since, first_report else platform.since),
    to: platform.retired_at else end_of_time,
  }
}
