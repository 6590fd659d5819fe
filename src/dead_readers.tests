// Platforms that go on reporting when they can't read tags.
import random
import server/scenarios { kill, start }
import ./scenes {
  add_paddock, add_platform_since, ago, column, december, TestCrossing, TestPlatform, with_server,
  worker,
}

with scenarios

fn with_north(scene: fn(TestPlatform)) {
  with_server(() => {
    add_paddock("north")
    scene(add_platform_since("north", december(1, 0)))
  })
}

fn crossing(tag: Str, at: Moment) -> TestCrossing { TestCrossing { tag, at, kg: 300.0 } }

fn listed(list: Str) -> List<Text> { column(worker().get("/overdue"), list, "tag") }

test "a mob is unknown while its platform reads no tags, however the reports arrive" {
  set_time_limit(120s)
  with_north(north => {
    mob = List.filled_by(20, number => "COW-{number.zero_pad(2)}")
    crossings = List.filled_by(91, days => 1 + days).flat_map(day => {
      List.filled_by(20, number => {
        crossing(if day < 20 { mob[number] } else { "" }, december(day, 6) + 1m * number)
      })
    })

    if each(false, true) {
      expect north.report(december(1, 0), ago(0s), crossings).int_at("without_tag") == 72 * 20
    } else {
      expect north.report(december(1, 0), ago(0s), []).status() == 200
      var rng = random.new(1), twice = crossings + crossings
      rng.shuffle(edit twice)
      for one in twice { north.send([one]) }
    }

    expect listed("overdue").is_empty() and listed("unknown") == mob
    expect worker().get("/platforms").text_at("platforms.0.watched_until") == "{ago(0s)}"
  })
}

const noon = december(21, 12)

// A was last seen on the 20th. It's overdue unless north was offline at noon on the 21st.
fn with_a_unseen(scene: fn(TestPlatform)) {
  with_north(north => {
    daily = [("A", 20), ("B", 22)].flat_map(((tag, last)) => {
      List.filled_by(last, days => crossing(tag, december(1 + days, 6)))
    })

    expect north.report(december(1, 0), december(23, 0), daily).status() == 200
    scene(north)
  })
}

fn untagged(count: Int) -> List<TestCrossing> {
  List.filled_by(count, minutes => crossing("", noon + 1m * minutes))
}

test "it takes ten crossings without a tag, and none with one among them" {
  with_a_unseen(north => {
    for _ in 0..2 {
      receipt = north.report(noon, noon + 8m, untagged(9))
      expect receipt.body == `{"saved":0,"repeated":0,"without_tag":9}`
    }

    expect listed("overdue") == ["A"]
    north.send([crossing("??", noon + 9m)])
    kill()
    start([])
    expect listed("overdue").is_empty() and listed("unknown") == ["A", "B"]
    north.send([crossing("B", each(noon + 4m + 30s, noon, noon + 9m))])
    expect listed("overdue") == ["A"]
  })
}

test "a tag that's read just outside those ten, or by another platform, doesn't count" {
  with_a_unseen(north => {
    add_paddock("south")
    add_platform_since("south", december(1, 0)).send([crossing("C", noon + 4m)])
    north.send([crossing("B", noon - 1ms)] + untagged(10) + [crossing("B", noon + 9m + 1ms)])
    expect listed("overdue").is_empty() and listed("unknown").has("A")
  })
}
