// Plays out a month of rotation in some time zone, and checks `GET /grazings` against a plain
// model. The model goes step by step, and uses none of the server's code for days, stays or sums.
import json
import random
import time
import server/scenarios { Reply }
import ./scenes {
  add_paddock_and_platform, ago, date_of, manager, move, move_mob, on_day, QuarterHours, sell,
  TestCrossing, with_zone, worker,
}

with scenarios

// Cattle gain weight unevenly in the first two, and only hold it in the last.
const paddocks: List<Text> = ["good", "lush", "poor"]
const poor = 2
const head = 12
const days = 30

// Everything happens at these steps, so much of it ties, and every time is whole tenths of a day.
const steps_per_day = 5
const steps = days * steps_per_day

// The month's own days and steps count from 0, and it begins on this day of the scene.
const began = -31

fn time_of(step: Int, offset: Duration) -> Moment {
  on_day(began, 0) - offset + 24h / steps_per_day * step
}

// One animal's step. `kg` is what its own paddock's platform sent, and `strayed` says that it
// crossed another's.
data Step { paddock: Int?, kg: F64? = none, strayed: Bool = false }
data Beast { tag: Text, grams: Int, paddock: Int? = none, steps: List<Step> = [] }

fn trade_or_move(edit herd: List<Beast>, at: Moment, edit rng: random.Rng) {
  (chosen, to) = (rng.below(head), rng.below(paddocks.size))
  match (rng.below(30), herd[chosen].paddock) {
    (0 | 1, _) => {
      move([herd[chosen].tag], paddocks[to], at)
      herd[chosen].paddock = to
    }
    (2, some(_)) => {
      sell([herd[chosen].tag], at)
      herd[chosen].paddock = none
    }
    (3 | 4, some(from)) => {
      move_mob(paddocks[from], paddocks[to], at)
      for edit beast in herd {
        if beast.paddock == from { beast.paddock = to }
      }
    }
    else => {}
  }
}

// Cattle are light for a day after a move, and heavier after they've strayed. One weight in ten is
// spoiled. Most of the herd is there from the start, and is known only from crossing a platform.
fn play(offset: Duration, edit rng: random.Rng) -> List<Beast> {
  platforms = paddocks.map(name => add_paddock_and_platform(name))
  var herd = List.filled_by(head, number => {
    Beast { tag: "B{number}", grams: 200_000 + 1_000 * rng.below(500) }
  })

  for edit beast in herd[3..] {
    paddock = rng.below(paddocks.size)
    beast.paddock = paddock
    platforms[paddock].send([TestCrossing { tag: beast.tag, at: time_of(0, offset), kg: 0.0 }])
  }

  var crossings = paddocks.map(_ => List<TestCrossing>())
  for step in 0..steps {
    at = time_of(step, offset)
    for _ in 0..2 { trade_or_move(edit herd, at, edit rng) }
    for number, edit beast in herd {
      var now = Step { paddock: beast.paddock }
      if beast.paddock is some(paddock) and step > 0 {
        is_empty = beast.steps.last_items(steps_per_day).any(was => was.paddock != paddock)
        kg = F64(beast.grams - if is_empty { 5_000 } else { 0 }) / 1_000.0
        if rng.below(2 + number / 2) == 0 {
          sent = if rng.below(10) == 0 { 2.0 * kg } else { kg }
          now.kg = sent
          crossings[paddock].push(TestCrossing { tag: beast.tag, at, kg: sent })
        }

        if rng.below(30) == 0 {
          now.strayed = true
          other = (paddock + 1 + rng.below(2)) % paddocks.size
          crossings[other].push(TestCrossing { tag: beast.tag, at, kg: kg * F64(rng.below(2)) })
          beast.grams += 1_000
        }

        if paddock != poor { beast.grams += 100 * rng.below(5) }
      }

      beast.steps.push(now)
    }
  }

  for paddock, sent in crossings { platforms[paddock].watch(time_of(0, offset), ago(0s), sent) }

  herd
}

// The animal's steps, with only the weights that its curve accepts.
fn judged(beast: Beast, offset: Duration) -> List<Step> {
  curve = worker().get("/animals/{beast.tag}/curve")
  var accepted = List<Moment?>()
  if curve.status() == 200 {
    for day in json.parse(curve.body).at("days").items() {
      for reading in day.at("readings").items() {
        if reading.at("verdict").text() == "accepted" {
          accepted.push(time.parse(reading.at("at").text()))
        }
      }
    }
  }

  List.filled_by(steps, step => {
    if accepted.has(time_of(step, offset)) {
      beast.steps[step]
    } else {
      Step { ..beast.steps[step], kg: none }
    }
  })
}

// Each unbroken run of steps that pass the test, as its first step and the one after its last.
fn runs(passes: fn(Int) -> Bool) -> List<(Int, Int)> {
  List
    .filled_by(steps, step => (step, passes(step)))
    .chunks_by(((_, passed)) => passed)
    .filter_map(run => if run[0].1 { (run[0].0, run[0].0 + run.size) } else { none })
}

fn mean(values: [F64]) -> F64 { values.sum() / F64(values.size) }

// The change and days of each spell that counts, going by the steps from `from` until `to`.
fn spells_of(beast: [Step], paddock: Int, from: Int, to: Int) -> List<(F64, F64)> {
  spells = runs(step => {
    step >= steps_per_day
      and from <= step < to
      and beast[step - steps_per_day..step + 1].all(was => was.paddock == paddock)
      and not beast[step].strayed
  })

  spells.filter_map(((start, end)) => {
    var by_day = Map<Int, List<F64>>()
    for step in start..end {
      if beast[step].kg is some(kg) { by_day.get_or_insert(step / steps_per_day, []).push(kg) }
    }

    // A day's weight is in whole grams, as in the curve.
    weights = by_day.map((day, kgs) => ((1_000.0 * mean(kgs) + 1e-6).floor() / 1_000.0, F64(day)))
    if weights.size < 2 { return none }
    (earlier, later) = (weights[..weights.size / 2], weights[(weights.size + 1) / 2..])
    (
      mean(later.map(weight => weight.0)) - mean(earlier.map(weight => weight.0)),
      mean(later.map(weight => weight.1)) - mean(earlier.map(weight => weight.1)),
    )
  })
}

fn in_days(count: Int) -> Text { (F64(count) / F64(steps_per_day)).to_fixed(1) }

// Whether that's the nearest with two decimals. An exact half has a test of its own.
fn is_rounded(shown: Str, exact: F64?) -> Bool {
  value = exact else return shown == "null"
  shown.to_float() is some(number) and (number - value).abs() <= 0.005 + 1e-9
}

fn expect_figures(reply: Reply, path: Str, herd: [List<Step>], paddock: Int, from: Int, to: Int) {
  present = herd.map(beast => beast[from..to].count(step => step.paddock == paddock))
  expect reply.int_at("{path}.head") == present.count(count => count > 0)
  expect reply.json_at("{path}.head_days") == in_days(present.sum())

  by_beast = herd.map(beast => spells_of(beast, paddock, from, to))
  expect reply.int_at("{path}.head_weighed") == by_beast.count(own => not own.is_empty())

  spells = by_beast.flat_map(own => own)
  total_days = spells.sum(spell => spell.1)
  rate = spells.sum(spell => spell.0) / total_days
  margin = 2.0 * spells.sum(spell => (spell.0 - spell.1 * rate).powi(2)).sqrt() / total_days
  expect is_rounded(reply.json_at("{path}.kg_per_day"), if spells.size > 0 { rate } else { none })
  expect is_rounded(reply.json_at("{path}.margin"), if spells.size >= 10 { margin } else { none })
}

fn ask(first: Int, last: Int) -> Reply {
  manager().get("/grazings?from={date_of(began + first)}&to={date_of(began + last)}")
}

test "grazings and their figures are those of a plain model" (zone: QuarterHours, seed: u32) {
  set_time_limit(5m)
  with_zone(zone, () => {
    var rng = random.new(seed)
    offset = 15m * zone
    herd = play(offset, edit rng).map(beast => judged(beast, offset))
    some_day = rng.below(days)
    for (first, last) in [(0, days - 1), (some_day, some_day + rng.below(days - some_day))] {
      reply = ask(first, last)
      (from, to) = (first * steps_per_day, (last + 1) * steps_per_day)
      for paddock in 0..paddocks.size {
        expect_figures(reply, "paddocks.{paddock}", herd, paddock, from, to)
        grazings = runs(step => herd.any(beast => beast[step].paddock == paddock))
        var listed = 0
        for index, (start, end) in grazings {
          if end <= from or to <= start { continue }
          path = "paddocks.{paddock}.grazings.{listed}"
          expect reply.json_at("{path}.start") == json.encode(time_of(start, offset))
          expect reply.json_at("{path}.end")
            == if end == steps { "null" } else { json.encode(time_of(end, offset)) }
          expect reply.json_at("{path}.rest_days")
            == if index == 0 { "null" } else { in_days(start - grazings[index - 1].1) }
          expect_figures(reply, path, herd, paddock, max(from, start), min(to, end))
          listed += 1
        }

        expect reply.int_at("paddocks.{paddock}.grazings.size") == listed
      }
    }
  })
}

// This one doesn't rely on the model.
test "no time is lost or counted twice, and a poor paddock gets no credit for others' gain" (
  zone: QuarterHours,
  seed: u32,
) {
  set_time_limit(5m)
  with_zone(zone, () => {
    var rng = random.new(seed), tenths = 0
    herd = play(15m * zone, edit rng)
    for number, paddock in json.parse(ask(0, days - 1).body).at("paddocks").items().list() {
      for grazing in paddock.at("grazings").items() {
        tenths += (10.0 * grazing.at("head_days").float()).round().to_int() else panic("too many")
        if number == poor {
          expect (grazing.at("kg_per_day").opt_float() else 0.0) == 0.0
        }
      }
    }

    on_station = herd.sum(beast => beast.steps.count(step => step.paddock is not none))
    expect tenths == on_station * 10 / steps_per_day
  })
}
