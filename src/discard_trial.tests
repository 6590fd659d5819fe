// Posts and undoes drawn discards, and checks the answers against a second station that has no
// discards, whose platforms never gave those weights.
import json
import random
import server/scenarios
import ./scenes {
  add_paddock, add_platform, ago, manager, move, QuarterHours, TestCrossing, TestPlatform,
  undo_discard, with_zone, worker,
}

with scenarios

const tags: List<Text> = ["A", "B", "C"]
const platform_paddocks: List<Text> = ["north", "north", "south"]

// Everything happens at one of these turns, so a discard often ends just at a crossing.
const turns = 120

fn time_of(turn: Int) -> Moment { ago(6h * (turns - turn)) }

data Fault { platform: Int, from: Moment, to: Moment, is_undone: Bool }

fn Fault.covers(self, platform: Int, at: Moment) -> Bool {
  @platform == platform and @from <= at <= @to
}

fn draw_fault(edit rng: random.Rng) -> Fault {
  first = rng.below(turns)
  from = time_of(first) + 1us * (rng.below(3) - 1)
  to = time_of(min(first + rng.below([1, 8, 60][rng.below(3)]), turns)) + 1us * (rng.below(3) - 1)
  Fault { platform: rng.below(3), from, to: max(from, to), is_undone: rng.below(3) == 0 }
}

// Cattle stray to the other paddock now and then, and may cross two platforms at the same time.
fn draw_crossings(platform: Int, faults: [Fault], edit rng: random.Rng) -> List<TestCrossing> {
  var crossings = List<TestCrossing>()
  error_kg = [12.0, -12.0, 60.0][rng.below(3)]
  for turn in 0..turns {
    at = time_of(turn)
    is_mobs_paddock = (platform_paddocks[platform] == "north") == (turn < turns / 2)
    for number, tag in tags {
      if rng.below(if is_mobs_paddock { 2 + 2 * number } else { 40 }) != 0 { continue }
      kg = 300.0 + 0.25 * F64(turn) + 4.0 * rng.float()
      is_faulty = faults.any(fault => fault.covers(platform, at))
      crossings.push(TestCrossing { tag, at, kg: if is_faulty { kg + error_kg } else { kg } })
    }
  }

  crossings
}

fn set_up() -> List<TestPlatform> {
  for name in ["north", "south"] { add_paddock(name) }
  move(tags, "north", time_of(0))
  move(tags, "south", time_of(turns / 2))
  platform_paddocks.map(name => add_platform(name))
}

fn report(platform: TestPlatform, crossings: List<TestCrossing>) {
  platform.watch(time_of(0), time_of(turns), crossings)
}

// Every answer about the herd. The curves leave out readings that have the verdict `hidden`.
fn answers(hidden: Str = "") -> List<Text> {
  paths: List<Text> = [
    "/gain", "/gain?days=15", "/grazings", "/sale-dates?sale_kg=400", "/animals", "/overdue",
  ]
  var found = paths.map(path => manager().get(path).body)
  for tag in tags {
    for day in json.parse(worker().get("/animals/{tag}/curve").body).at("days").items() {
      figures = ["date", "kg", "trend_kg"].map(name => day.at(name).json()).join(" ")
      for reading in day.at("readings").items() {
        if reading.at("verdict").text() != hidden { found.push("{tag} {figures} {reading.json()}") }
      }
    }
  }

  found
}

// The answers of a station where the crossings that these faults cover came without a weight.
fn never_weighed(
  zone: QuarterHours,
  crossings: [List<TestCrossing>],
  faults: [Fault],
) -> List<Text> {
  var found = List<Text>()
  with_zone(zone, () => {
    for number, platform in set_up() {
      report(platform, crossings[number].map(crossing => {
        is_covered = faults.any(fault => fault.covers(number, crossing.at))
        TestCrossing { ..crossing, kg: if is_covered { 0.0 } else { crossing.kg } }
      }))
    }

    found = answers(hidden: "impossible")
  })

  found
}

test "a weight that's thrown out has no effect, until that's undone" (
  zone: QuarterHours,
  seed: u32,
) {
  set_time_limit(5m)
  var rng = random.new(seed)
  faults = List.filled_by(1 + rng.below(10), _ => draw_fault(edit rng))
  crossings = List.filled_by(3, platform => draw_crossings(platform, faults, edit rng))
  with_all = never_weighed(zone, crossings, faults)
  with_some = never_weighed(zone, crossings, faults.filter(fault => not fault.is_undone))
  with_none = never_weighed(zone, crossings, [])
  with_zone(zone, () => {
    platforms = set_up()
    late = rng.below(3)
    for number, platform in platforms {
      if number != late { report(platform, crossings[number]) }
    }

    posted = faults.map(fault => platforms[fault.platform].discard(fault.from, fault.to))
    report(platforms[late], crossings[late])
    expect answers() == with_all

    for (is_undone, expected) in [(true, with_some), (false, with_none)] {
      for index, fault in faults {
        if fault.is_undone == is_undone { expect undo_discard(posted[index]).status() == 204 }
      }

      expect answers() == expected
    }
  })
}
