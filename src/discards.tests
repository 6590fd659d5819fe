// The numbered cases are the owner's.
import json
import server/scenarios { kill, Reply, start }
import ./scenes {
  add_paddock, add_platform_since, ago, column, manager, move, TestCrossing, TestPlatform,
  with_server, worker,
}

with scenarios

// Day 20 is yesterday.
fn day(number: Int, hour: Int = 0) -> Moment { ago(24h * (21 - number) + 1h * (9 - hour)) }

// P reads `kg` too high on the days from `first` to `last`.
data Fault { first: Int = 14, last: Int = 17, kg: Int = 12 }

// A's crossings of P.
fn Fault.crossings(self) -> List<TestCrossing> {
  List.filled_by(20, index => {
    error_kg = if @first <= index + 1 <= @last { @kg } else { 0 }
    TestCrossing { tag: "A", at: day(index + 1, 6), kg: F64(300 + index + error_kg) }
  })
}

// The scene is given P and Q.
fn with_station(fault: Fault, scene: fn(TestPlatform, TestPlatform)) {
  with_server(() => {
    add_paddock("north")
    (p, q) = (add_platform_since("north", day(1)), add_platform_since("north", day(1)))
    move(["A"], "north", day(1))
    p.send(fault.crossings())
    scene(p, q)
  })
}

// The ids that GET /platforms lists for P, which is 0, or for Q.
fn listed(platform: Int) -> List<Text> {
  column(worker().get("/platforms"), "platforms.{platform}.discards", "id")
}

test "a platform's discards are listed in order of `from`, and then as posted" {
  with_station(Fault {}, (p, _) => {
    posted = [(15, 19), (14, 18), (15, 15), (15, 19)].map(((from, to)) => {
      reply = p.discard(day(from), day(to))
      view = json.object().put("id", reply.text_at("id")).put("from", day(from)).put("to", day(to))
      expect reply.status() == 201 and reply.body == view.finish()
      reply.body
    })

    kill()
    start([])
    platforms = worker().get("/platforms")
    expect platforms.json_at("platforms.0.discards")
      == "[{[1, 0, 2, 3].map(index => posted[index]).join(",")}]"
    expect platforms.json_at("platforms.1.discards") == "[]"
  })
}

test "a discard's times may be from 2001 until five minutes ahead" {
  with_station(Fault {}, (p, _) => {
    earliest = Moment.from_seconds(978_307_200)
    expect p.discard(earliest - 1us, day(1)).text_at("error") == "unset_clock"
    expect p.discard(day(1), ago(-6m)).text_at("error") == "future"
    expect listed(0).is_empty()
    expect p.discard(earliest, ago(-5m)).status() == 201
  })
}
