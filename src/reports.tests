import random
import tasks
import time
import server/scenarios { Reply, kill, start }
import ./scenes {
  ago, date_of, manager, on_day, TestCrossing, TestPlatform, with_north, with_two_paddocks, worker,
}

with scenarios

fn last_seen(tag: Str) -> Moment? {
  time.parse(worker().get("/animals/{tag}").text_at("last_seen.at"))
}

test "a crossing is a sighting, whatever its weight" {
  with_north(platform => {
    for number, kg in ["312.25", "0", "-40", "9000", "1e300", "null"] {
      crossing = "\{\"tag\":\"982 {number}\",\"at\":\"{ago(1h)}\",\"kg\":{kg}}"
      body = "\{\"from\":\"{ago(2h)}\",\"to\":\"{ago(0s)}\",\"crossings\":[{crossing}]}"
      expect platform.client.post("/reports", body).int_at("saved") == 1
      expect last_seen("982{number}") == ago(1h)
    }
  })
}

// A crosses once an hour, from 06:00 on day -71, with each of those as its `kg`.
fn report_weights(platform: TestPlatform, weights: [Text], tag: Str = `"A"`) -> Reply {
  crossings = List.filled_by(weights.size, index => {
    "\{\"tag\":{tag},\"at\":\"{on_day(-71, 6 + index)}\",\"kg\":{weights[index]}}"
  })

  span = "\"from\":\"{on_day(-71, 0)}\",\"to\":\"{on_day(-70, 0)}\""
  platform.client.post("/reports", "\{{span},\"crossings\":[{crossings.join(",")}]}")
}

// One field of each of those readings, as JSON.
fn readings(field: Str) -> List<Text> {
  curve = worker().get("/animals/A/curve?from={date_of(-71)}&to={date_of(-71)}")
  List.filled_by(curve.int_at("days.0.readings.size"), index => {
    curve.json_at("days.0.readings.{index}.{field}")
  })
}

test "a garbled weight is a sighting with no weight, and a number in quotes is that number" {
  with_north(platform => {
    reply = report_weights(platform, [`"301.5"`, `"ERR"`, "true", "1e999"])
    expect reply.status() == 200 and reply.int_at("saved") == 4
    expect readings("kg") == ["301.5", "null", "null", "null"]
    expect readings("verdict") == [`"unconfirmed"`, `"impossible"`, `"impossible"`, `"impossible"`]
    expect last_seen("A") == on_day(-71, 9)
  })
}

// JSON values that aren't weights, though some nearly are.
const scraps: List<Text> = [
  "null",
  "false",
  "-0",
  "1e-999",
  "-1e999",
  "99999999999999999999999",
  `""`,
  `"NaN"`,
  `"Infinity"`,
  `"1e999"`,
  `"null"`,
  `"\ud800"`,
  `"\u0000"`,
  `" 301"`,
  `"301 "`,
  `"301\n"`,
  `"+301"`,
  `"0301"`,
  `"301."`,
  `".301e3"`,
  `"301,5"`,
  `"301kg"`,
  `"0x12c"`,
  `"3_01"`,
  `"\"301\""`,
  "[]",
  `{}`,
]

// Any JSON value, and the weight that the curve should show for it.
fn draw_weight(edit rng: random.Rng) -> (Text, Text) {
  tenths = rng.below(20_000)
  plain = "{tenths / 10}.{tenths % 10}"
  number = [plain, "{plain}00", "{tenths}e-1", "{plain}E+0"][rng.below(4)]
  shown = if 150 <= tenths <= 18_000 { plain } else { "null" }
  match rng.below(7) {
    0 => (" {number} ", shown)
    1 => ("\"{number}\"", shown)
    2 => ("\"{number.replace("3", `\u0033`)}\"", shown)
    3 => {
      depth = [1, 2, 1_000][rng.below(3)]
      ("[".repeat(depth) + draw_weight(edit rng).0 + "]".repeat(depth), "null")
    }
    4 => ("\{\"kg\":{number},\"kg\":{draw_weight(edit rng).0}}", "null")
    else => (scraps[rng.below(scraps.size)], "null")
  }
}

test "whatever JSON a kg is, the crossing is kept, with a weight only if it's one" (seed: u32) {
  set_time_limit(120s)
  var rng = random.new(seed)
  drawn = List.filled_by(18, _ => draw_weight(edit rng))
  with_north(platform => {
    reply = report_weights(platform, drawn.map(((sent, _)) => sent))
    expect reply.status() == 200 and last_seen("A") == on_day(-71, 23)
    expect readings("kg") == drawn.map(((_, shown)) => shown)
  })
}

test "a kg may repeat a name or be nested to any depth, which excuses no other fault" {
  with_north(platform => {
    for kg in [`{"a":1,"a":2}`, "[".repeat(20_000) + "]".repeat(20_000)] {
      for fault in [`,"kg":300`, `,"weight":300`] {
        expect report_weights(platform, [kg, "300{fault}"]).status() == 400
      }

      expect report_weights(platform, [kg]).status() == 200
    }

    expect readings("verdict") == [`"impossible"`]
  })
}

test "a tag that isn't text, or a body that isn't JSON, is refused whole" {
  with_north(platform => {
    for tag in ["982", "true", `["A"]`] {
      expect report_weights(platform, ["300"], tag).status() == 400
    }

    for kg in ["NaN", "Infinity", "ERR", "0301", "[1,]", ""] {
      expect report_weights(platform, ["300", kg]).status() == 400
    }

    expect worker().get("/animals").int_at("animals.size") == 0
    expect worker().get("/platforms").json_at("platforms.0.watched_until") == "null"
    expect report_weights(platform, ["300"], "null").int_at("without_tag") == 1
  })
}

test "a crossing with no tag doesn't hold up the others" {
  with_north(platform => {
    crossings = ["", "??", "A"].map(tag => TestCrossing { tag, at: ago(1h), kg: 300.0 })
    receipt = platform.report(ago(2h), ago(0s), crossings)
    expect receipt.body == `{"saved":1,"repeated":0,"without_tag":2}`
  })
}

test "a late report doesn't turn back the last sighting, and both survive a crash" {
  with_north(platform => {
    platform.send([TestCrossing { tag: "A", at: ago(1h), kg: 300.0 }])
    late = [TestCrossing { tag: "A", at: ago(30h), kg: 299.0 }]
    platform.send(late)
    kill()
    start([])
    expect last_seen("A") == ago(1h)
    expect platform.report(ago(31h), ago(29h), late).int_at("repeated") == 1
  })
}

test "a report whose times can't be right is refused whole" {
  with_north(platform => {
    crossings = [TestCrossing { tag: "A", at: ago(1h), kg: 300.0 }]
    expect platform.report(ago(2h), ago(-1h), crossings).text_at("error") == "future"
    expect platform.report(Moment.epoch(), ago(0s), crossings).text_at("error") == "unset_clock"
    expect platform.report(ago(3h), ago(2h), crossings).status() == 400
    expect platform.report(ago(1h), ago(2h), []).status() == 400
    expect worker().get("/animals/A").status() == 404
  })
}

test "only a platform in service may report" {
  with_north(platform => {
    expect TestPlatform { id: "", client: manager() }.report(ago(1h), ago(0s), []).status() == 401
    expect platform.report(ago(1h), ago(0s), []).status() == 200
    platform.retire()
    expect platform.report(ago(1h), ago(0s), []).status() == 401
  })
}

fn report_hour(platform: TestPlatform, hour: Int) -> Reply {
  at = ago(1h * hour)
  platform.report(at - 1h, at, [TestCrossing { tag: "A", at, kg: 300.0 }])
}

test "whatever fails, acknowledged crossings are kept, and retries save each one once" {
  set_time_limit(120s)
  with_north(platform => {
    replies = simulate(() => tasks.map_index(3, hour => report_hour(platform, hour)))
    for hour, reply in replies {
      retry = report_hour(platform, hour)
      expect retry.int_at("saved") + retry.int_at("repeated") == 1
      if reply.end is :status(200) { expect retry.int_at("repeated") == 1 }
    }

    expect last_seen("A") == ago(0s)
  })
}

test "whatever fails, a platform never counts as having watched without its crossings" {
  set_time_limit(120s)
  with_north(platform => {
    platform.send([TestCrossing { tag: "A", at: ago(100h), kg: 300.0 }])
    drinks = [70h, 40h, 10h].map(time => TestCrossing { tag: "A", at: ago(time), kg: 300.0 })
    reply = simulate(() => platform.report(ago(100h), ago(0s), drinks))
    expect worker().get("/overdue").int_at("overdue.size") == 0

    is_saved = last_seen("A") == ago(10h)
    expect is_saved or reply.end is not :status(200)
    expect worker().get("/platforms").text_at("platforms.0.watched_until")
      == "{if is_saved { ago(0s) } else { ago(100h) }}"
  })
}

type Turn = Int where 0 <= it < 12
type Crossed = List<(Bool, Turn)> where 1 <= it.size <= 16

// A and B cross the same platforms at the same times, but B's reports are each sent twice, and all
// at once. Both platforms may see an animal at the same time.
test "the order of reports, and repeats of them, make no difference" (crossed: Crossed) {
  set_time_limit(120s)
  with_two_paddocks((north, south) => {
    reports = crossed.map(((is_north, turn)) => {
      kg = if turn % 5 == 0 { 600.0 } else if is_north { 300.0 + F64(turn) } else { 305.0 }
      (if is_north { north } else { south }, TestCrossing { tag: "A", at: ago(7h * turn), kg })
    })

    for (platform, crossing) in reports { platform.send([crossing]) }
    _ = tasks.map(reports.reversed() + reports, ((platform, crossing)) => {
      platform.send([TestCrossing { ..crossing, tag: "B" }])
    })

    scenarios.power_loss()
    start([])
    for (path, field) in [("/curve", "days"), ("", "paddock"), ("", "last_seen")] {
      expect worker().get("/animals/B{path}").json_at(field)
        == worker().get("/animals/A{path}").json_at(field)
    }
  })
}
