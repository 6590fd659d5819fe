// Platforms that go on reporting when they can't read tags.
import json
import random
import tasks
import server/scenarios { kill, start }
import ./scenes {
  add_paddock_and_platform, ago, daily, listed, move, on_day, TestCrossing, TestPlatform,
  with_server, with_settings, with_watched_paddocks, worker,
}

with scenarios

fn crossing(tag: Str, at: Moment) -> TestCrossing { TestCrossing { tag, at, kg: 300.0 } }

test "a mob is unknown while its platform reads no tags, however the reports arrive" {
  set_time_limit(120s)
  with_server(() => {
    north = add_paddock_and_platform("north", on_day(-90, 0))
    mob = List.filled_by(20, number => "COW-{number.zero_pad(2)}")
    crossings = List.filled_by(91, days => days - 90).flat_map(day => {
      List.filled_by(20, number => {
        crossing(if day < -71 { mob[number] } else { "" }, on_day(day, 6) + 1m * number)
      })
    })

    if each(false, true) {
      expect north.report(on_day(-90, 0), ago(0s), crossings).int_at("without_tag") == 72 * 20
    } else {
      north.watch(on_day(-90, 0), ago(0s))
      var rng = random.new(1), twice = crossings + crossings
      rng.shuffle(edit twice)
      for one in twice { north.send([one]) }
    }

    expect listed("overdue").is_empty() and listed("unknown") == mob
    expect worker().get("/platforms").text_at("platforms.0.watched_until") == "{ago(0s)}"
  })
}

const noon = on_day(-70)

// A was last seen on day -71. It's overdue unless north was offline at noon the next day.
fn with_a_unseen(scene: fn(TestPlatform)) {
  with_server(() => {
    north = add_paddock_and_platform("north", on_day(-90, 0))
    crossings = daily("A", -90, -71, hour: 6) + daily("B", -90, -69, hour: 6)
    north.watch(on_day(-90, 0), on_day(-68, 0), crossings)
    scene(north)
  })
}

fn untagged(count: Int) -> List<TestCrossing> {
  List.filled_by(count, minutes => crossing("", noon + 1m * minutes))
}

test "it takes ten crossings without a tag, and none with one among them" {
  with_a_unseen(north => {
    for _ in 0..2 {
      receipt = north.report(noon, noon + 8m, untagged(9))
      expect receipt.body == `{"saved":0,"repeated":0,"without_tag":9}`
    }

    expect listed("overdue") == ["A"]
    north.send([crossing("??", noon + 9m)])
    kill()
    start([])
    expect listed("overdue").is_empty() and listed("unknown") == ["A", "B"]
    north.send([crossing("B", each(noon + 4m + 30s, noon, noon + 9m))])
    expect listed("overdue") == ["A"]
  })
}

test "a tag that's read just outside those ten, or by another platform, doesn't count" {
  with_a_unseen(north => {
    add_paddock_and_platform("south", on_day(-90, 0)).send([crossing("C", noon + 4m)])
    north.send([crossing("B", noon - 1ms)] + untagged(10) + [crossing("B", noon + 9m + 1ms)])
    expect listed("overdue").is_empty() and listed("unknown").has("A")
  })
}

test "an overdue animal becomes unknown if its reader turns out to have been dead all along" {
  with_watched_paddocks((north, _) => {
    north.send(daily("A", -20, -6) + [crossing("", on_day(-6, 13))])
    expect listed("overdue") == ["A"]

    north.send(List.filled_by(8, minutes => crossing("", on_day(-1) + 1m * minutes)))
    expect listed("overdue") == ["A"]

    north.send([crossing("", on_day(-1) + 8m)])
    expect listed("overdue").is_empty() and listed("unknown") == ["A"]
  })
}

test "whatever fails, reports that arrive at once still make one run" {
  set_time_limit(120s)
  with_a_unseen(north => {
    halves = untagged(10).chunks(5).map(half => copy half)
    replies = simulate(() => tasks.map(halves, half => north.report(noon, noon + 9m, half)))
    for index, reply in replies {
      if reply.end is not :status(200) { north.send(halves[index]) }
    }

    expect listed("overdue").is_empty()
  })
}

const hours = 60

fn time_of(hour: Int) -> Moment { ago(1h * (hours + 2 - hour)) }

data Crossed { paddock: Text, hour: Int, has_tag: Bool }

// The rule in NOTES.md, with none of the server's code.
fn was_offline(crossed: [Crossed], paddock: Str, hour: Int) -> Bool {
  here = crossed.filter(one => one.paddock == paddock)
  untagged = Set.of(here.filter(one => not one.has_tag).map(one => one.hour)).keys()
  untagged.any(first => untagged.any(last => {
    first <= hour < last
      and untagged.count(other => first <= other <= last) >= 10
      and not here.any(one => one.has_tag and first <= one.hour <= last)
  }))
}

// The limit is an hour, and a new animal is put in each paddock every hour and never seen. So each
// one shows whether that hour was watched.
test "a platform is offline for just the hours that the rule gives, whatever has arrived" (
  seed: u32,
) {
  set_time_limit(5m)
  var rng = random.new(seed), crossed = List<Crossed>()
  paddocks: List<Text> = ["north", "south"]
  with_settings(["OVERDUE_HOURS=1"], () => {
    platforms = paddocks.map(name => {
      platform = add_paddock_and_platform(name, time_of(0))
      for hour in 0..hours { move(["{name}-{hour}"], name, time_of(hour)) }
      platform.watch(time_of(0), ago(0s))
      platform
    })

    for step in 0..30 {
      which = rng.below(paddocks.size)
      sent = List.filled_by(1 + rng.below(16), _ => Crossed {
        paddock: paddocks[which],
        hour: rng.below(hours),
        has_tag: rng.below(if step < 15 { 30 } else { 10 }) == 0,
      })

      platforms[which].send(
        sent.map(one => crossing(if one.has_tag { "B" } else { "" }, time_of(one.hour)))
      )
      crossed.append(sent)
      if step % 3 < 2 { continue }

      reply = worker().get("/overdue")
      watched_from = json.parse(reply.body).at("overdue").items().map(animal => {
        "{animal.at("tag").text()} {animal.at("watched").at("from").text()}"
      })

      for name in paddocks {
        for hour in 0..hours {
          expect watched_from.has("{name.upper_ascii()}-{hour} {time_of(hour)}")
            == not was_offline(crossed, name, hour)
        }
      }
    }
  })
}
