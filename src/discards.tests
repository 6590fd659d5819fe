import json
import tasks
import time
import server/scenarios { kill, Reply, start }
import ./scenes {
  add_paddock, add_paddock_and_platform, add_platform, ago, column, daily, date_of,
  gain_until_yesterday, manager, move, on_day, TestCrossing, TestPlatform, undo_discard, verdicts,
  with_server, with_watched_paddocks, worker,
}

with scenarios

// P reads `kg` too high on the days from `first` to `last`.
data Fault { first: Int = -7, last: Int = -4, kg: Int = 12 }

// A's crossings of P.
fn Fault.crossings(self) -> List<TestCrossing> {
  var crossings = daily("A", -20, -1, 300.0, 1.0, hour: 6)
  for day in @first..=@last { crossings[day + 20].kg += F64(@kg) }
  crossings
}

// The scene is given P and Q.
fn with_station(fault: Fault, scene: fn(TestPlatform, TestPlatform)) {
  with_server(() => {
    add_paddock("north")
    (p, q) = (add_platform("north", on_day(-20, 0)), add_platform("north", on_day(-20, 0)))
    move(["A"], "north", on_day(-20, 0))
    p.send(fault.crossings())
    scene(p, q)
  })
}

// The ids that GET /platforms lists for P, which is 0, or for Q.
fn discard_ids(platform: Int) -> List<Text> {
  column(worker().get("/platforms"), "platforms.{platform}.discards", "id")
}

fn curve() -> scenarios.Reply { worker().get("/animals/A/curve") }

fn expect_curve_days(numbers: [Int]) {
  expect column(curve(), "days", "date") == numbers.map(number => date_of(number))
}

fn all_days() -> List<Int> { List.filled_by(20, index => index - 20) }

fn days_but(first: Int, last: Int) -> List<Int> {
  all_days().filter(day => not (first <= day <= last))
}

fn sale_dates() -> scenarios.Reply { manager().get("/sale-dates?sale_kg=400") }

fn expect_figures(herd: Str, north: Str, sale_day: Int) {
  expect gain_until_yesterday().json_at("herd.kg_per_day") == herd
  expect manager().get("/grazings").json_at("paddocks.0.kg_per_day") == north
  expect sale_dates().text_at("animals.0.likely_date") == date_of(sale_day)
}

// This covers the days of the usual `Fault`.
fn discard_the_fault(platform: TestPlatform) -> scenarios.Reply {
  reply = platform.discard(on_day(-7, 0), on_day(-3, 0))
  expect reply.status() == 201
  reply
}

test "a faulty scale's readings are thrown out, and stay so after a restart" {
  with_station(Fault {}, (p, _) => {
    expect verdicts("A") == List.filled(20, "accepted")
    expect_figures("1.98", "1.53", 54)

    id = discard_the_fault(p).text_at("id")
    for _ in 0..2 {
      expect_curve_days(days_but(-7, -4))
      expect_figures("1.00", "1.00", 80)
      expect discard_ids(0) == [id] and discard_ids(1).is_empty()
      kill()
      start([])
    }
  })
}

test "a discard includes both of its ends" {
  with_station(Fault {}, (p, _) => {
    expect p.discard(on_day(-7, 6), on_day(-4, 6)).status() == 201
    expect_curve_days(days_but(-7, -4))
    expect_figures("1.00", "1.00", 80)
  })
}

test "a discard includes nothing beyond its ends" {
  inset = each(1s, 1us)
  with_station(Fault {}, (p, _) => {
    expect p.discard(on_day(-7, 6) + inset, on_day(-5, 6) - inset).status() == 201
    expect_curve_days(days_but(-6, -6))
    expect_figures("1.82", "1.42", 57)
  })
}

test "a discard leaves another platform's readings" {
  with_station(Fault {}, (p, q) => {
    q.send([TestCrossing { tag: "A", at: on_day(-6, 18), kg: 314.0 }])
    expect curve().json_at("days.14.kg") == "320.0"

    _ = discard_the_fault(p)
    expect curve().text_at("days.13.date") == date_of(-6)
      and curve().json_at("days.13.kg") == "314.0"
    expect column(curve(), "days.13.readings", "at") == ["{on_day(-6, 18)}"]
    expect_figures("1.00", "1.00", 80)
  })
}

test "the weights that a discard leaves are judged afresh" {
  with_station(Fault { first: -20, last: -6, kg: 60 }, (p, _) => {
    expect verdicts("A")[15..] == List.filled(5, "too_light")

    expect p.discard(on_day(-20, 0), on_day(-5, 0)).status() == 201
    expect_curve_days(days_but(-20, -6))
    expect verdicts("A") == List.filled(5, "accepted")
    expect List.filled_by(5, index => curve().json_at("days.{index}.kg"))
      == ["315.0", "316.0", "317.0", "318.0", "319.0"]
    expect sale_dates().text_at("animals.0.status") == "too_few_weights"

    expect p.discard(on_day(-5, 0), on_day(-2, 0)).status() == 201
    expect_curve_days([-2, -1])
    expect verdicts("A") == ["unconfirmed", "unconfirmed"]
  })
}

test "undoing a discard brings back the readings that no other covers" {
  with_station(Fault {}, (p, _) => {
    at_first = curve().body
    short = p.discard(on_day(-6, 0), on_day(-5, 0))
    long = discard_the_fault(p)
    expect discard_ids(0) == [long.text_at("id"), short.text_at("id")]
    expect_figures("1.00", "1.00", 80)

    expect undo_discard(long).status() == 204
    expect_figures("1.82", "1.42", 57)
    expect undo_discard(long).status() == 404

    expect undo_discard(short).status() == 204
    expect curve().body == at_first and discard_ids(0).is_empty()
    expect_figures("1.98", "1.53", 54)
  })
}

test "a retired platform's readings can be thrown out, and a discard may cover none" {
  with_station(Fault {}, (p, q) => {
    p.retire()
    for platform in [p, q] {
      _ = discard_the_fault(platform)
      expect_figures("1.00", "1.00", 80)
    }
  })
}

test "a discard or an undo that's refused changes nothing" {
  with_station(Fault {}, (p, q) => {
    path = "/platforms/{p.id}/discard"
    body = json.object().put("from", on_day(-7, 0)).put("to", on_day(-3, 0)).finish()
    id = discard_the_fault(q).text_at("id")
    for (client, status) in [(worker(), 403), (p.client, 401)] {
      expect client.post(path, body).status() == status
      expect client.delete("/discards/{id}").status() == status
    }

    expect manager().post("/platforms/unknown/discard", body).status() == 404
    expect manager().delete("/discards/unknown").status() == 404
    for only in ["from", "to"] {
      expect manager().post(path, json.object().put(only, on_day(-7, 0)).finish()).status() == 400
    }

    expect p.discard(on_day(-3, 0), on_day(-7, 0)).status() == 400
    early = p.discard(on_day(-7, 0), ago(-1h))
    expect early.status() == 400 and early.text_at("error") == "future"
    unset = p.discard(time.parse("1999-06-01T00:00:00Z") else panic("that's a time"), on_day(-3, 0))
    expect unset.status() == 400 and unset.text_at("error") == "unset_clock"

    expect discard_ids(0).is_empty() and discard_ids(1) == [id]
    expect_figures("1.98", "1.53", 54)
  })
}

test "a discard covers readings that are sent again or late, and those with no weight" {
  with_station(Fault {}, (p, _) => {
    _ = discard_the_fault(p)
    expect p.report(on_day(-20, 0), on_day(0, 0), Fault {}.crossings()).int_at("repeated") == 20
    p.send([(12, 326.0), (13, 0.0)].map(((hour, kg)) => TestCrossing {
      tag: "A",
      at: on_day(-6, hour),
      kg,
    }))

    expect_curve_days(days_but(-7, -4))
    expect_figures("1.00", "1.00", 80)
  })
}

test "a backlog that a stand-in sends for a retired platform needs a discard of its own" {
  with_watched_paddocks((north, _) => {
    north.send(daily("A", -20, -8, 300.0, 1.0) + daily("A", -3, -1, 317.0, 1.0))
    north.retire()
    _ = discard_the_fault(north)
    expect gain_until_yesterday().json_at("herd.kg_per_day") == "1.00"

    stand_in = add_platform("north", since: none)
    stand_in.send(daily("A", -7, -4, 325.0, 1.0))
    expect gain_until_yesterday().json_at("herd.kg_per_day") == "1.98"

    _ = discard_the_fault(stand_in)
    expect gain_until_yesterday().json_at("herd.kg_per_day") == "1.00"
  })
}

test "a crossing that's thrown out is still a sighting, and its platform still watched" {
  with_station(Fault {}, (p, q) => {
    p.send([TestCrossing { tag: "B", at: on_day(-6, 6), kg: 400.0 }])
    for platform in [p, q] { platform.watch(on_day(-20, 0), ago(0s)) }

    paths = ["/overdue", "/animals", "/animals/A", "/animals/B"]
    before = paths.map(path => worker().get(path).body)

    expect p.discard(on_day(-20, 0), ago(0s)).status() == 201
    expect_curve_days([])
    expect column(worker().get("/overdue"), "overdue", "tag") == ["B"]
    expect paths.map(path => worker().get(path).body) == before
  })
}

test "a crossing in another paddock still cuts a spell once it's thrown out" {
  with_station(Fault {}, (_, _) => {
    south = add_paddock_and_platform("south", on_day(-20, 0))
    south.send([TestCrossing { tag: "A", at: on_day(-8, 18), kg: 312.0 }])
    _ = south.discard(on_day(-8, 0), on_day(-7, 0))

    // Days -19 to -8 gain 6 kg in 6 days, and days -7 to -1 lose 8 in 4.
    expect manager().get("/grazings").json_at("paddocks.0.kg_per_day") == "-0.20"
  })
}

test "a platform's discards are listed in order of `from`, and then as posted" {
  with_station(Fault {}, (p, _) => {
    posted = [(-6, -2), (-7, -3), (-6, -6), (-6, -2)].map(((from, to)) => {
      reply = p.discard(on_day(from, 0), on_day(to, 0))
      view = json.object()
        .put("id", reply.text_at("id"))
        .put("from", on_day(from, 0))
        .put("to", on_day(to, 0))
      expect reply.status() == 201 and reply.body == view.finish()
      reply.body
    })

    kill()
    start([])
    platforms = worker().get("/platforms")
    expect platforms.json_at("platforms.0.discards")
      == "[{[1, 0, 2, 3].map(index => posted[index]).join(",")}]"
    expect platforms.json_at("platforms.1.discards") == "[]"
  })
}

test "a discard's times may be from 2001 until five minutes ahead" {
  with_station(Fault {}, (p, _) => {
    earliest = Moment.from_seconds(978_307_200)
    expect p.discard(earliest - 1us, on_day(-20, 0)).text_at("error") == "unset_clock"
    expect p.discard(on_day(-20, 0), ago(-6m)).text_at("error") == "future"
    expect discard_ids(0).is_empty()
    expect p.discard(earliest, ago(-5m)).status() == 201
  })
}

test "whatever fails, a discard or an undo that was acknowledged is kept" {
  set_time_limit(120s)
  with_station(Fault {}, (p, _) => {
    mistaken = p.discard(on_day(-20, 0), on_day(-16, 0))
    (posted, undone) = simulate(
      () => tasks.all(() => p.discard(on_day(-7, 0), on_day(-3, 0)), () => undo_discard(mistaken))
    )

    starts = column(worker().get("/platforms"), "platforms.0.discards", "from")
    (has_old, has_new) = (starts.has("{on_day(-20, 0)}"), starts.has("{on_day(-7, 0)}"))
    if posted.end is :status(201) { expect has_new }
    if undone.end is :status(204) { expect not has_old }
    left = if has_new { days_but(-7, -4) } else { all_days() }
    expect_curve_days(left.filter(number => not has_old or number >= -16))
  })
}

test "of two managers who undo a discard at once, one is told that it's gone" {
  with_station(Fault {}, (p, _) => {
    (first, twin) = (discard_the_fault(p), discard_the_fault(p))
    statuses = simulate(only: [], () => tasks.map_index(2, _ => undo_discard(first).status()))
    expect statuses.sorted() == [204, 404] and discard_ids(0) == [twin.text_at("id")]
    expect_curve_days(days_but(-7, -4))
  })
}
