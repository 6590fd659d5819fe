// The route that lists the animals that haven't been seen at water.
//
// src/absences.stet decides which animals are listed. src/trails.stet then gathers where each may
// have been, and src/watches.stet asks the platforms there whether it's overdue or only unknown.
import json { Json }
import settings
import server/http { Request }
import server/verbs { Verbs }
import ./access { Worker }
import ./absences { absence_of }
import ./batches { read_in_batches }
import ./books { Books }
import ./sightings { Sighting }
import ./spans { Span }
import ./state { database, State }
import ./trails { trail_of }
import ./watches
import ./watering { Standing }

pub fn add_routes(edit router: http.Router<Text>) {
  router.with(http.Options { time_limit: 120s }, group => group.read("GET /overdue", list))
}

// How long an animal may go without water.
pub data Limit { hours: Int }

pub fn Limit.from_settings() -> Limit { Limit { hours: settings.int("OVERDUE_HOURS", 1) else 48 } }

// An animal is overdue if it has a `watched` span that shows it, and is otherwise unknown.
data Unseen { tag: Text, paddock: Text, last_seen: Sighting?, hours_unseen: Int, watched: Span? }
Unseen is Json { writes_null = true }

data Report is Json { limit_hours: Int, overdue: List<Unseen>, unknown: List<Unseen> }

fn list(_: Worker, request: Request) -> Report {
  limit_hours = settings.Given<Limit>.get().hours
  (limit, now) = (1h * limit_hours, Clock.now())
  tags = database.read(request, state => absent_tags(state, limit, now))

  var found = List<Unseen>()
  read_in_batches(
    request,
    tags,
    (state, batch) => {
      // Each batch reads the books afresh, so all that's known of an animal is from one moment.
      books = Books(state)
      batch.filter_map(tag => look_into(state, books, tag, limit, now))
    },
    animal => found.push(animal),
  )

  request.compute(() => {
    longest_first = found.sorted_by(animal => -animal.hours_unseen)
    Report {
      limit_hours,
      overdue: longest_first.filter(animal => animal.watched is not none),
      unknown: longest_first.filter(animal => animal.watched is none),
    }
  })
}

// This reads no crossings, so one read will do for the whole herd.
fn absent_tags(state: State, limit: Duration, now: Moment) -> List<Text> {
  books = Books(state)
  state.animals.all().filter_map(row => {
    absence = absence_of(books.booked(row.key()), row.value().seen?.last, limit, now)
    if absence is none { none } else { some(copy row.key()) }
  })
}

// Returns none if the animal is no longer absent.
fn look_into(state: State, books: Books, tag: Str, limit: Duration, now: Moment) -> Unseen? {
  booked = books.booked(tag)
  last_seen = state.animals.get(tag)?.seen?.last
  absence = try absence_of(booked, last_seen, limit, now)

  // One that missed the truck may have gone on a later one, so it's never overdue.
  standing: Standing = if absence.missed_the_truck {
    :unknown
  } else {
    watches.standing(
      state,
      trail_of(state, tag, booked, absence.unseen.from),
      absence.unseen,
      limit,
    )
  }

  Unseen {
    tag,
    paddock: absence.paddock,
    last_seen,
    hours_unseen: absence.unseen.length() / 1h,
    watched: if standing is :overdue(span) { span } else { none },
  }
}
