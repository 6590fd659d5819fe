// The route that lists the animals that haven't been seen at water.
import json { Json }
import settings
import server/http { Request }
import server/verbs { Verbs }
import ./access { Worker }
import ./books { Books }
import ./mobs { Entry }
import ./roll { animals_per_read }
import ./sightings { Sighting }
import ./spans { end_of_time, Span }
import ./state { database, Platform, State }
import ./stays { current_stay, Stay, stay_at }
import ./watering { all_clear, all_watching, any_serving, Presence, Standing, Watch }
import ./whereabouts { Clue, fits, is_in_order, leg, News, Place, Trail }

pub fn add_routes(edit router: http.Router<Text>) {
  router.with(http.Options { time_limit: 120s }, group => group.read("GET /overdue", list))
}

// How long an animal may go without water.
pub data Limit { hours: Int }

pub fn Limit.from_settings() -> Limit { Limit { hours: settings.int("OVERDUE_HOURS", 1) else 48 } }

// An animal may go back to any trough that it used in this time before it was last seen.
const straying_remembered = 14 * 24h

// Sale times are rough, so a sighting this soon after one doesn't show that the animal stayed.
const time_to_leave = 24h

data Unseen {
  tag: Text,
  paddock: Text,
  last_seen: Sighting?,
  hours_unseen: Int,
  watched: Span? = none,
}

Unseen is Json { writes_null = true }

data Report is Json { limit_hours: Int, overdue: List<Unseen> = [], unknown: List<Unseen> = [] }

fn list(_: Worker, request: Request) -> Report {
  limit = settings.Given<Limit>.get()
  now = Clock.now()
  tags = database.read(request, state => {
    books = Books(state)
    state.animals.all().filter_map(row => {
      absence(books, row.key(), row.value().seen?.last, limit, now)?.animal.tag
    })
  })

  // The store may end a long read. Each of these takes its animals afresh, so all that's known of
  // one is from the same moment.
  var found = Report { limit_hours: limit.hours }
  for batch in tags.chunks(animals_per_read) {
    part = database.read(request, state => report(state, batch, limit, now))
    found.overdue.extend(part.overdue)
    found.unknown.extend(part.unknown)
  }

  request.compute(() => Report {
    ..found,
    overdue: found.overdue.sorted_by(animal => -animal.hours_unseen),
    unknown: found.unknown.sorted_by(animal => -animal.hours_unseen),
  })
}

fn report(state: State, tags: [Text], limit: Limit, now: Moment) -> Report {
  var found = Report { limit_hours: limit.hours }
  books = Books(state)
  for tag in tags {
    Absence { animal, unseen, moves, stays } =
      absence(books, tag, state.animals.get(tag)?.seen?.last, limit, now) else continue

    // One that supposedly left may have gone on a later truck, so it's never overdue.
    if current_stay(stays) is none {
      found.unknown.push(animal)
      continue
    }

    start = unseen.from - straying_remembered
    heard = clues(state, moves, tag, start)
    trail = Trail { start, first: stay_at(stays, start)?.paddock, clues: heard }
    match standing(state, trail, unseen, 1h * limit.hours) {
      :fine => {}
      :overdue(watched) => found.overdue.push(Unseen { ..animal, watched })
      :unknown => found.unknown.push(animal)
    }
  }

  found
}

data Absence { animal: Unseen, unseen: Span, moves: List<Entry>, stays: List<Stay> }

// Returns none unless the animal should be drinking here, and has been unseen for the limit. This
// reads no crossings.
fn absence(books: Books, tag: Str, last_seen: Sighting?, limit: Limit, now: Moment) -> Absence? {
  moves = books.moves(tag)
  stays = books.stays_given(tag, moves)
  (paddock, since) = if current_stay(stays) is some(stay) {
    (stay.paddock, unseen_since(stays, last_seen))
  } else {
    (left_at, _) = (try moves.last()).turn
    seen = try last_seen
    if seen.at - left_at < time_to_leave { return none }
    (seen.paddock, seen.at)
  }

  unseen = Span { from: since, to: now }
  if unseen.length() < 1h * limit.hours { return none }
  animal = Unseen { tag, paddock, last_seen, hours_unseen: unseen.length() / 1h }
  Absence { animal, unseen, moves, stays }
}

// An animal's standing, going by the platforms in every paddock that it may have been in.
fn standing(state: State, trail: Trail, unseen: Span, limit: Duration) -> Standing {
  require limit > 0s
  proved require is_in_order(trail.clues) and trail.start <= unseen.from
  claim (result is :fine) == (unseen.to - unseen.from < limit)
  claim if result is :overdue(span) { unseen.contains(span) and span.to - span.from >= limit }

  // Wherever the animal really was in that span, no platform there was offline. Unless a muster
  // had missed it, there was a platform, so it couldn't have drunk there unseen.
  claim if result is :overdue(span) {
    every path: List<Place> {
      if fits(path, trail) {
        every index, place in path {
          every moment: Moment {
            if place.paddock is some(paddock)
                and leg(trail, index).has(moment)
                and span.has(moment) {
              has_none_offline(state, paddock, moment)
                and (place.is_missed or has_platform(state, paddock, moment))
            }
          }
        }
      }
    }
  }

  places = whereabouts.possible_stays(trail, unseen.to)
  anyway = presences(state, places.anyway, unseen, needs_platform: true)

  // More paddocks can only hold it back, so those needn't be looked up once it's unknown.
  if watering.standing(unseen, anyway, limit) is :unknown { return :unknown }
  if_missed = presences(state, places.if_missed, unseen, needs_platform: false)
  watering.standing(unseen, anyway + if_missed, limit)
}

spec fn has_platform(state: State, paddock: Str, moment: Moment) -> Bool {
  any id: Text { is_serving(state, id, paddock, moment) }
}

// Every platform in service there has reported on that moment, and could read tags then.
spec fn has_none_offline(state: State, paddock: Str, moment: Moment) -> Bool {
  every id: Text {
    if is_serving(state, id, paddock, moment) {
      state.uptime.was_watching(id, moment) and not state.readers.was_dead(id, moment)
    }
  }
}

spec fn is_serving(state: State, id: Str, paddock: Str, moment: Moment) -> Bool {
  state.platforms.row(id) is some(platform)
    and platform.paddock == paddock
    and (platform.since <= moment or state.uptime.had_begun(id, moment))
    and moment < (platform.retired_at else end_of_time)
}

// The last sighting, or when the animal came to the station if that's later. A move between
// paddocks doesn't count, since a dead beast is moved on paper along with its mob.
fn unseen_since(stays: [Stay], last_seen: Sighting?) -> Moment {
  var arrived = end_of_time
  for stay in reverse stays {
    if stay.during.to != arrived { break }
    arrived = stay.during.from
  }

  max(arrived, last_seen?.at else arrived)
}

// What has been heard of the animal since `start`. Moves at the same time are in the order posted,
// and come before a sighting at that time, so that they never rule out the paddock where it drank.
fn clues(state: State, booked: [Entry], tag: Str, start: Moment) -> List<Clue> {
  claim is_in_order(result)

  var moves = List<((Moment, Text), News)>()
  for ((_, at, id), move) in state.moves.all().under(tag).from((tag, start)).to_list() {
    moves.push(((at, id), if move.names_it { :named(move.to) } else { :with_mob(none, move.to) }))
  }

  taken = Set.of(booked.filter(move => move.turn.0 >= start).map(move => move.turn))
  for (turn, mob) in state.mob_moves.all().from(start).to_list() {
    news: News = if taken.has(turn) {
      :with_mob(mob.from, mob.to)
    } else {
      :without_it(mob.from, mob.to)
    }

    moves.push((turn, news))
  }

  var found = moves.sorted_by(((key, _)) => key).map((((at, _), news)) => Clue { at, news })
  for (_, at, id) in state.crossings.all().under(tag).from((tag, start)).keys() {
    platform = state.platforms.get(id) else panic("platforms are never removed")
    found.push(Clue { at, news: :seen_in(platform.paddock) })
  }

  found.sorted_by(clue => clue.at)
}

fn presences(state: State, places: [Stay], unseen: Span, needs_platform: Bool) -> List<Presence> {
  claim every place in places {
    every moment: Moment {
      if place.during.has(moment) and unseen.has(moment) and all_clear(result, moment) {
        has_none_offline(state, place.paddock, moment)
          and (has_platform(state, place.paddock, moment) or not needs_platform)
      }
    }
  }

  places.filter_map(place => {
    during = place.during.overlap(unseen)
    if during.to <= during.from { return none }
    Presence { during, platforms: watches(state, place.paddock, during), needs_platform }
  })
}

fn watches(state: State, paddock: Str, during: Span) -> List<Watch> {
  claim every moment: Moment {
    if during.has(moment) and all_watching(result, moment) {
      has_none_offline(state, paddock, moment)
    }
  }

  claim every moment: Moment {
    if any_serving(result, moment) { has_platform(state, paddock, moment) }
  }

  state.platforms.all_with_key(it => it.paddock, paddock).to_list().map(((id, platform)) => Watch {
    service: service(platform, state.uptime.watched_from(id)),
    watched: state.uptime.touching(id, during),
    reader_dead: state.readers.dead_since(id, during.from),
  })
}

// A platform may be added after it began work, so its reports count as well as its `since`.
fn service(platform: Platform, first_report: Moment?) -> Span {
  Span {
    from: min(platform.since, first_report else platform.since),
    to: platform.retired_at else end_of_time,
  }
}
