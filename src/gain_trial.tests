// Plays out a month of purchases, sales and moves in some time zone, posts them in any order, and
// checks `GET /gain` and `GET /sale-dates` against a plain model. The model uses none of the
// server's code for days, stays or sums.
import json
import random
import time
import server/scenarios { Reply }
import ./scenes {
  add_paddock_and_platform, ago, date_of, manager, move, move_mob, on_day, QuarterHours, sell,
  TestCrossing, TestPlatform, with_zone, worker,
}
import ./units { Kg, KgPerDay }

with scenarios

// Cattle gain weight in the first two, and only hold it in the last.
const paddocks: List<Text> = ["good", "lush", "poor"]
const grams_per_turn = [200, 400, 0]
const head = 12
const days = 30

// Cattle cross and are moved at these times of day, so some do both at once, and at midnight.
const turns = [0s, 6h, 18h, 24h - 1s]

// `stay` goes up each time that the animal changes paddock.
data Weighing { at: Moment, day: Int, grams: Int, paddock: Int, stay: Int, is_empty: Bool }

data Beast {
  tag: Text,
  grams: Int,
  paddock: Int?,
  arrived: Moment,
  stay: Int = 0,
  weighings: List<Weighing> = [],
}

fn Beast.go_to(edit self, paddock: Int?, at: Moment) {
  if @paddock == paddock { return }
  @paddock = paddock
  @arrived = at
  @stay += 1
}

type Post =
  | report(paddock: Int, from: Moment, to: Moment, crossings: List<TestCrossing>)
  | named(tag: Text, to: Int, at: Moment)
  | sale(tag: Text, at: Moment)
  | mob(from: Int, to: Int, at: Moment)

fn send(post: Post, platforms: [TestPlatform]) {
  match post {
    :report(paddock, from, to, crossings) => { platforms[paddock].watch(from, to, crossings) }
    :named(tag, to, at) => move([tag], paddocks[to], at)
    :sale(tag, at) => sell([tag], at)
    :mob(from, to, at) => {
      // The mob may not be on the books yet, so it has a lead steer, who is never weighed.
      move(["LEAD"], paddocks[from], at)
      move_mob(paddocks[from], paddocks[to], at)
    }
  }
}

// The month's own days count from 0, and it begins on this day of the scene.
const began = -31

fn midnight(day: Int, offset: Duration) -> Moment { on_day(began + day, 0) - offset }

fn trade_or_move(edit herd: List<Beast>, edit posts: List<Post>, at: Moment, edit rng: random.Rng) {
  (chosen, to) = (rng.below(head), rng.below(paddocks.size))
  match (rng.below(12), herd[chosen].paddock) {
    (0 | 1, _) => {
      posts.push(:named(herd[chosen].tag, to, at))
      herd[chosen].go_to(to, at)
    }
    (2, some(_)) => {
      posts.push(:sale(herd[chosen].tag, at))
      herd[chosen].go_to(none, at)
    }
    (3, some(from)) if rng.below(2) == 0 => {
      posts.push(:mob(from, to, at))
      for edit beast in herd {
        if beast.paddock == from { beast.go_to(to, at) }
      }
    }
    else => {}
  }
}

// Half of the herd is there from the start, and is known only from crossing a platform. The others
// may be bought. Cattle are 4% light for a day after they come to a paddock. One weight in seven is
// spoiled, and some are from a neighboring paddock's platform.
fn play(offset: Duration, edit rng: random.Rng) -> List<Beast> {
  platforms = paddocks.map(name => add_paddock_and_platform(name))
  var herd = List.filled_by(head, number => Beast {
    tag: "B{number}",
    grams: 200_000 + 1_000 * rng.below(500),
    paddock: if number % 2 == 0 { some(rng.below(paddocks.size)) } else { none },
    arrived: midnight(0, offset) - 6h,
  })

  var posts = List<Post>()
  for beast in herd {
    paddock = beast.paddock else continue
    at = beast.arrived
    posts.push(:report(paddock, at, at, [TestCrossing { tag: beast.tag, at, kg: 0.0 }]))
  }

  var crossings = paddocks.map(_ => List<TestCrossing>())
  for day in 0..days {
    for turn in turns {
      at = midnight(day, offset) + turn
      trade_or_move(edit herd, edit posts, at, edit rng)
      for number, edit beast in herd {
        paddock = beast.paddock else continue
        if rng.below(2 + number) == 0 {
          is_empty = at - beast.arrived < 24h
          true_grams = if is_empty { (beast.grams * 96 / 100).round_down(100) } else { beast.grams }
          grams = if beast.weighings.size % 7 == 5 { 2 * true_grams } else { true_grams }
          beast.weighings.push(Weighing { at, day, grams, paddock, stay: beast.stay, is_empty })
          crossings[if rng.below(10) == 0 { rng.below(paddocks.size) } else { paddock }].push(
            TestCrossing { tag: beast.tag, at, kg: F64(grams) / 1_000.0 }
          )
        }

        beast.grams += grams_per_turn[paddock]
      }
    }
  }

  for paddock, sent in crossings {
    posts.push(:report(paddock, midnight(0, offset), ago(0s), sent))
  }

  if rng.below(2) == 0 { rng.shuffle(edit posts) }
  for post in posts { send(post, platforms) }
  herd
}

// The weighings that the animal's curve shows as accepted, apart from those when it was empty.
fn usable(beast: Beast) -> List<Weighing> {
  if beast.weighings.is_empty() { return [] }
  var times = List<Moment?>()
  for day in json.parse(worker().get("/animals/{beast.tag}/curve").body).at("days").items() {
    for reading in day.at("readings").items() {
      if reading.at("verdict").text() == "accepted" {
        times.push(time.parse(reading.at("at").text()))
      }
    }
  }

  beast.weighings.filter(weighing => times.has(weighing.at) and not weighing.is_empty)
}

// The longest period here is 20 days, and every number up to that divides this.
const parts = 232_792_560

// The mean of the days' weights, and their mean day, for the days from `first` on. They're exact,
// in `parts` of a gram and of a day.
fn period_mean(weighings: [Weighing], first: Int, length: Int) -> (Int, Int)? {
  var grams = 0, day_numbers = 0, days_weighed = 0
  for day in first..first + length {
    of_day = weighings.filter(weighing => weighing.day == day)
    if of_day.is_empty() { continue }
    grams += of_day.sum(weighing => weighing.grams) / of_day.size
    day_numbers += day
    days_weighed += 1
  }

  if days_weighed == 0 {
    none
  } else {
    (grams * (parts / days_weighed), day_numbers * (parts / days_weighed))
  }
}

// Each group of weighings is from one animal, and counts if it has some in both periods.
fn expect_gain(reply: Reply, path: Str, groups: [List<Weighing>], split: Int, length: Int) {
  var counted = 0, earlier = 0, later = 0, between = 0
  for group in groups {
    before = period_mean(group, split - length, length) else continue
    after = period_mean(group, split, length) else continue
    counted += 1
    earlier += before.0
    later += after.0
    between += after.1 - before.1
  }

  expect reply.int_at("{path}.head") == counted
  if counted == 0 {
    expect reply.json_at("{path}.kg_per_day") == "null"
    return
  }

  rate = KgPerDay.from_ratio(later - earlier, between * 1_000, :half_even)
  expect reply.json_at("{path}.kg_per_day") == rate?.text()
  for (name, total) in [("earlier", earlier), ("later", later)] {
    mean = Kg.from_ratio(total, counted * parts * 1_000, :half_even)
    expect reply.json_at("{path}.{name}_mean_kg") == mean?.text()
  }
}

test "gain is that of a plain model, whatever is bought, sold or moved, in any time zone" (
  zone: QuarterHours,
  seed: u32,
) {
  set_time_limit(5m)
  with_zone(zone, () => {
    var rng = random.new(seed)
    herd = play(15m * zone, edit rng).map(usable)
    for length in [1, 2, 7, 1 + rng.below(20)] {
      split = 1 + rng.below(days - 1)
      reply = manager().get("/gain?days={length}&to={date_of(began + split + length - 1)}")
      expect_gain(reply, "herd", herd, split, length)
      stays = herd.flat_map(weighings => weighings.group_by(weighing => weighing.stay).values())
      for paddock in 0..paddocks.size {
        here = stays.filter(stay => stay[0].paddock == paddock)
        expect_gain(reply, "paddocks.{paddock}", here, split, length)
      }
    }
  })
}

test "trading and moving cattle never looks like a loss, or like gain where none grew" (
  zone: QuarterHours,
  seed: u32,
) {
  set_time_limit(5m)
  with_zone(zone, () => {
    var rng = random.new(seed)
    _ = play(15m * zone, edit rng)
    for split in 1..days {
      length = 1 + rng.below(14)
      reply = manager().get("/gain?days={length}&to={date_of(began + split + length - 1)}")
      expect reply.json_at("paddocks.2.kg_per_day") is "0.00" | "null"
      for path in ["herd", "paddocks.0", "paddocks.1"] {
        expect not reply.json_at("{path}.kg_per_day").starts_with("-")
      }
    }
  })
}

// The slope of the least-squares line through the days' weights, in kg a day.
fn slope_of(by_day: Map<Int, List<Weighing>>) -> F64 {
  points = by_day.map((day, of_day) => {
    (F64(day), F64(of_day.sum(weighing => weighing.grams)) / F64(1_000 * of_day.size))
  })

  middle = points.sum(((day, _)) => day) / F64(points.size)
  points.sum(((day, kg)) => (day - middle) * kg) / points.sum(((day, _)) => (day - middle).powi(2))
}

test "a sale date's line goes through just the weights from when the animal was full" (
  zone: QuarterHours,
  seed: u32,
) {
  set_time_limit(5m)
  with_zone(zone, () => {
    var rng = random.new(seed)
    herd = play(15m * zone, edit rng)
    today = (ago(0s) - midnight(0, 15m * zone)) / 24h
    for shown in json.parse(manager().get("/sale-dates?sale_kg=900").body).at("animals").items() {
      beast = herd.first_where(beast => beast.tag == shown.at("tag").text()) else continue
      by_day = usable(beast).group_by(weighing => weighing.day)
      weighed = by_day.keys()
      (first, last) = (weighed.first() else 0, weighed.last() else 0)
      if weighed.size < 5 or last - first < 14 or today - last > 14 {
        expect shown.at("status").text() == "too_few_weights"
        continue
      }

      // The line's slope is in whole grams a day, and it's shown in tens of grams.
      expect (shown.at("kg_per_day").float() - slope_of(by_day)).abs() <= 0.0065
      expect shown.at("weighed_on").text() == date_of(began + last)
    }
  })
}
