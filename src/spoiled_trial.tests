// Checks that a spoiled weight makes no difference to anything that's worked out from weights.
import random
import server/scenarios
import ./scenes {
  add_paddock, add_platform, ago, manager, move, QuarterHours, TestCrossing, with_zone, worker,
}

with scenarios

const days = 45

// Each animal crosses four times a day, and its gut fill varies by 1% either way.
fn good_crossings(tag: Str, edit rng: random.Rng) -> List<TestCrossing> {
  (start, gain) = (200.0 + 400.0 * rng.float(), 2.0 * rng.float() - 0.5)
  List.filled_by(4 * days, turn => TestCrossing {
    tag,
    at: ago(24h * days - 6h * turn),
    kg: (start + gain * F64(turn) / 4.0) * (0.99 + 0.02 * rng.float()),
  })
}

// It may come a moment after the good one, in the same visit, or hours later.
fn spoiled_after(good: TestCrossing, edit rng: random.Rng) -> TestCrossing {
  factor = match rng.below(5) {
    0 => 1.1 + 0.1 * rng.float()
    1 => 0.8 + 0.1 * rng.float()
    2 => 1.2 + rng.float()
    3 => 0.8 * rng.float()
    else => 10.0
  }

  TestCrossing {
    ..good,
    at: good.at + if rng.below(2) == 0 { 1s } else { 3h },
    kg: good.kg * factor,
  }
}

// Every answer that rests on weights.
fn answers(tags: [Text]) -> List<Text> {
  var found = [1, 7, 20].map(length => manager().get("/gain?days={length}").body)
  for kg in [300, 700] { found.push(manager().get("/sale-dates?sale_kg={kg}").body) }
  for tag in tags {
    curve = worker().get("/animals/{tag}/curve")
    for day in 0..curve.int_at("days.size") {
      kg = curve.json_at("days.{day}.kg")
      if kg != "null" { found.push("{tag} {curve.text_at("days.{day}.date")} {kg}") }
    }
  }

  found
}

test "spoiled weights change no curve, gain or sale date" (zone: QuarterHours, seed: u32) {
  set_time_limit(5m)
  with_zone(zone, () => {
    var rng = random.new(seed), good = List<TestCrossing>(), spoiled = List<TestCrossing>()
    for name in ["north", "south"] { add_paddock(name) }
    platform = add_platform("north")
    tags: List<Text> = ["A", "B", "C"]
    for tag in tags {
      // On some days it has no good weight, so a spoiled one would be all that there is.
      missed = List.filled_by(6, _ => rng.below(days))
      for turn, crossing in good_crossings(tag, edit rng) {
        if not missed.has(turn / 4) { good.push(crossing) }
        if rng.below(5) == 0 { spoiled.push(spoiled_after(crossing, edit rng)) }
      }

      move([tag], "south", ago(24h * rng.below(days)))
    }

    platform.send(good)
    before = answers(tags)
    expect manager().get("/gain?days=20").int_at("herd.head") == 3
    expect not manager().get("/sale-dates?sale_kg=700").contains("too_few_weights")

    platform.send(spoiled)
    expect answers(tags) == before
  })
}
