// The route by which a platform reports what crossed it.
import error
import json { Json }
import server/http { Request, Response, SignedIn }
import server/verbs { Verbs }
import ./access
import ./calendar
import ./sightings { Sighting }
import ./spans { all_time, Span, tick }
import ./state { Animal, Crossing, CrossingKey, database, is_seen_since, State }
import ./tags { read_tag, Tag }
import ./units { Kg }

// A platform with a longer backlog sends several reports.
const max_crossings = 5_000

pub fn add_routes(edit router: http.Router<Text>) {
  options = http.Options { caller_kinds: ["platform"], max_body: 1 << 20, cpu: 2s }
  router.with(options, group => group.write("POST /reports", receive))
}

// A platform may fail to read the tag or the weight, and that mustn't hold up the other crossings.
data SentCrossing { tag: Text?, at: Moment, kg: json.RawJson? }
type SentCrossings = List<SentCrossing> where it.size <= max_crossings, "has too many crossings"

// Everything that crossed while the platform watched, without a break, between `from` and `to`.
data Report is Json { from: Moment, to: Moment, crossings: SentCrossings }

data Receipt is Json { saved: Int = 0, repeated: Int = 0, without_tag: Int = 0 }

// The library refuses a repeated name or very deep nesting even inside a `kg`. It looks for those
// last, so a body that has no other fault is read again without that check.
fn read_report(sent: http.Later<Report>, body: http.Body) -> Report {
  sent.read() catch refusal {
    _ = json.decode_strict<Report>(body.bytes) catch fault {
      if fault.cause is not :duplicate_name | :too_deep { fail refusal }
      return json.decode<Report>(body.bytes) catch _ { fail refusal }
    }

    fail refusal
  }
}

fn receive(
  caller: SignedIn<Text>,
  request: Request,
  sent: http.Later<Report>,
  body: http.Body,
) -> Response {
  report = read_report(sent, body)
  platform_id = access.platform_id(caller)
  error.check(report.from <= report.to, "the report ends before it begins")
  error.check(
    report.crossings.all(crossing => report.from <= crossing.at <= report.to),
    "a crossing is outside the report's span",
  )

  database.write(request, caller, (state, tx) => {
    calendar.check_past("from", report.from, tx.now)
    calendar.check_past("to", report.to, tx.now)
    http.json_of(200, save(edit state, platform_id, report))
  })
}

fn save(edit state: State, platform_id: Str, report: Report) -> Receipt {
  // Every crossing with a tag is kept, whatever its weight. `State.rules` makes each a sighting.
  claim every sent in report.crossings {
    if read_tag(sent.tag else "") is some(tag) {
      state.crossings.row((tag, sent.at, platform_id)) is not none
    }
  }

  claim only_adds_sightings(old state, state)

  platform = state.platforms.get(platform_id) else panic("platforms are never removed")
  state.uptime.add(platform_id, Span { from: report.from, to: report.to })
  var receipt = Receipt {}
  for sent in report.crossings {
    invariant only_adds_sightings(old state, state)

    tag = read_tag(sent.tag else "") else {
      tagless = between_tags(state, platform_id, sent.at)
      state.readers.add_untagged(platform_id, sent.at, tagless)
      receipt.without_tag += 1
      continue
    }

    if state.crossings.has((tag, sent.at, platform_id)) {
      receipt.repeated += 1
      continue
    }

    kg = if sent.kg is some(value) { read_kg(value) } else { none }
    state.crossings.insert((tag, sent.at, platform_id), Crossing { kg })
    note_sighting(edit state, tag, Sighting { at: sent.at, paddock: platform.paddock })
    state.readers.add_tagged(platform_id, sent.at)
    receipt.saved += 1
  }

  receipt
}

// No crossing is changed, each new one is a sighting, and no animal's last sighting goes back.
spec fn only_adds_sightings(before: State, after: State) -> Bool {
  (every key: CrossingKey {
    (tag, at, _) = key
    after.crossings.row(key) == before.crossings.row(key)
      or (before.crossings.row(key) is none and is_seen_since(after.animals.row(tag), at))
  })
    and every tag: Text {
      if before.animals.row(tag)?.seen is some(was) {
        is_seen_since(after.animals.row(tag), was.last.at)
      }
    }
}

// A weight is a JSON number, or text that holds just one.
fn read_kg(value: json.RawJson) -> Kg? {
  written = json.try_decode<Text>(value.text()) else value.text()
  number = try json.Number.of(written)
  Kg.from_float(try number.float(), :half_up)
}

// All the time around `at` in which the platform read no tag. It's empty if it read one just then.
fn between_tags(state: State, platform_id: Str, at: Moment) -> Span {
  reads = state.crossings.all_by(it => it.platform_and_time).under(platform_id)
  next = reads.from((platform_id, at)).limit(1).keys().first().map(((_, time, _)) => time)
  previous =
    reads.through((platform_id, at)).reversed().limit(1).keys().first().map(((_, time, _)) => time)
  Span { from: (previous else all_time.from) + tick, to: next else all_time.to }
}

fn note_sighting(edit state: State, tag: Tag, sighting: Sighting) {
  var animal = state.animals.get(tag) else Animal {}
  animal.seen = sightings.including(animal.seen, sighting)
  state.animals.put(tag, animal)
}
