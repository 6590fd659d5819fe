import random
import ./verdicts { verdict, Verdict }

fn reading(day: DayNumber, hour: Int, grams: Int) -> Reading {
  Reading { at: Moment.epoch() + 24h * day + 1h * hour, day, grams: Grams.of(grams) }
}

fn verdicts(readings: [Reading]) -> List<Verdict> {
  judge(readings, 0, 1_000)
    .flat_map(day => day.readings.map(each => verdict(each.grams, day.trend)))
}

fn daily_verdicts(kgs: [Int]) -> List<Verdict> {
  verdicts(List.filled_by(kgs.size, day => reading(day, 6, kgs[day] * 1_000)))
}

test "two animals together, half an animal and a faulty scale are all rejected" {
  expect daily_verdicts([300, 302, 590, 301, 170, 304, 0, 305])
    == [:accepted, :accepted, :too_heavy, :accepted, :too_light, :accepted, :impossible, :accepted]
}

test "a spoiled first weight doesn't set the trend" {
  expect daily_verdicts([600, 300, 301, 302]) == [:too_heavy, :accepted, :accepted, :accepted]
}

test "nothing is believed until three visits agree, and no rival weight is as common" {
  expect daily_verdicts([]).is_empty()
  for kgs in [[300], [300, 301], [300, 301, 600], [300, 600, 301, 601, 302, 602]] {
    expect daily_verdicts(kgs).all(each => each == :unconfirmed)
  }
}

test "an animal whose weights are mostly spoiled still has a trend, if they scatter" {
  kgs = [333, 588, 244, 331, 466, 648, 338, 194, 711, 336, 150, 540, 334, 104, 335]
  for index, judged in daily_verdicts(kgs) {
    expect (judged == :accepted) == (330 <= kgs[index] <= 340)
  }
}

test "a scale that gives only noise gives no trend" {
  var rng = random.new(1)
  expect not daily_verdicts(List.filled_by(60, _ => 100 + rng.below(600))).has(:accepted)
}

test "a pair who linger on the platform count as one visit" {
  var readings = List.filled_by(3, day => reading(day, 6, 300_000))
  for minute in 0..40 {
    readings.push(Reading { ..reading(3, 6, 600_000), at: reading(3, 6, 0).at + 1m * minute })
  }

  expect verdicts(readings) == List.filled(3, Verdict.accepted) + List.filled(40, Verdict.too_heavy)
}

test "a pair who linger as the hour turns still count as one visit" {
  pair = reading(1, 7, 600_000)
  readings = [
    reading(0, 6, 300_000),
    Reading { ..pair, at: pair.at - 1m },
    pair,
    reading(2, 6, 600_000),
  ]
  expect verdicts(readings).all(each => each == :unconfirmed)
}

// The verdict on one weight that comes on day 14, after three of 300 kg on these days.
fn after_a_break(days: [DayNumber], kg: Int) -> Verdict {
  before = List.filled_by(3, index => reading(days[index], 6 + 2 * index, 300_000))
  verdicts(before + [reading(14, 6, kg * 1_000)])[3]
}

test "one spoiled weight after a break doesn't make a trend of its own" {
  expect after_a_break([0, 1, 2], 310) == :accepted
  expect after_a_break([0, 1, 2], 250) == :too_light
  expect after_a_break([0, 0, 0], each(250, 350)) != :accepted
}

// Each day has one visit, whose readings are a minute apart.
fn visit_verdicts(kgs: [List<Int>]) -> List<Verdict> {
  var readings = List<Reading>()
  for day, of_visit in kgs {
    for minute, kg in of_visit {
      first = reading(day, 6, kg * 1_000)
      readings.push(Reading { ..first, at: first.at + 1m * minute })
    }
  }

  verdicts(readings)
}

test "an animal that steps halfway on and then crosses isn't given the half weight" {
  expect visit_verdicts([[165, 300], [166, 301], [167, 302], [303], [304]])
    == [:too_light, :accepted, :too_light, :accepted, :too_light, :accepted, :accepted, :accepted]
}

test "a fast-growing calf and a cow that's failing are both followed" {
  expect daily_verdicts(List.filled_by(60, day => 40 + day * 3 / 2)).all(each => each == :accepted)
  expect daily_verdicts(List.filled_by(60, day => 500 - 2 * day)).all(each => each == :accepted)
}

test "the trend follows a lasting drop, as at calving" {
  judged = daily_verdicts(List.filled_by(60, day => if day < 30 { 520 } else { 455 }))
  expect judged[..25].all(each => each == :accepted) and judged[35..].all(each => each == :accepted)
}

test "an animal that's back after months away starts a new trend" {
  readings = [0, 1, 2, 200, 201, 202].map(day => reading(day, 6, 200_000 + 900 * day))
  expect verdicts(readings).all(each => each == :accepted)
}

test "a day's verdicts don't depend on which other days are asked for" (kgs: List<u16>, day: u8) {
  readings = List.filled_by(min(kgs.size, 200), index => reading(index, 6, 280_000 + kgs[index]))
  nearby = readings.filter(each => (each.day - day).abs() <= reach_days)
  expect judge(nearby, day, day) == judge(readings, 0, 1_000).filter(each => each.day == day)
}

type Minute = Int where 0 <= it < 180

test "verdicts are the same wherever the clock's hours fall" (
  crossed: List<(Bool, Minute, Bool)>,
  later: Minute,
) {
  readings = crossed.sorted().map(((is_next_day, minute, is_pair)) => {
    at_six = reading(if is_next_day { 1 } else { 0 }, 6, if is_pair { 600_000 } else { 300_000 })
    Reading { ..at_six, at: at_six.at + 1m * minute }
  })

  expect verdicts(readings.map(each => Reading { ..each, at: each.at + 1m * later }))
    == verdicts(readings)
}

// Each animal crosses only a few times, in bursts with breaks between. Its gut fill varies by 3%
// either way, and one more weight is at least 13% outside all the others.
test "however seldom an animal crosses, one weight far from all its others is never accepted" (
  seed: u32,
) {
  var rng = random.new(seed), day = 0
  (start, gain) = (60_000 + rng.below(500_000), rng.below(1_600) - 300)
  var readings = List.filled_by(3 + rng.below(6), index => {
    day += if rng.below(3) == 0 { rng.below(15) } else { rng.below(2) }
    reading(day, 2 * index, (start + gain * day) * (97 + rng.below(7)) / 100)
  })

  index = rng.below(readings.size)
  spoiled = readings.remove(index)
  good = readings.filter_map(each => each.grams).sorted()
  for percent in 13..60 {
    for grams in [good[0] * (100 - percent) / 100, good[good.size - 1] * (100 + percent) / 100] {
      with_it =
        readings[..index] + [Reading { ..spoiled, grams: Grams.of(grams) }] + readings[index..]
      expect verdicts(with_it)[index] != :accepted
    }
  }
}

// An animal has a habit that spoils its weight by much the same each time, at some of its visits or
// all. Gut fill varies by 1% either way.
test "a weight from some visits never beats the one from all, be it lighter or heavier" (
  seed: u32,
) {
  var rng = random.new(seed)
  (kg, habit) = (200 + rng.below(400), 1 + rng.below(4))
  percent = if rng.below(2) == 0 { 30 + rng.below(40) } else { 145 + rng.below(60) }
  kgs = List.filled_by(3 + rng.below(30), _ => {
    good = kg * (99 + rng.below(3)) / 100
    var of_visit: List<Int> = [good]
    if rng.below(4) < habit { of_visit.insert(rng.below(2), good * percent / 100) }
    of_visit
  })

  // If every visit has both, nothing shows which is the animal's.
  judged = visit_verdicts(kgs)
  is_plain = kgs.size <= reach_days + 1 and kgs.any(of_visit => of_visit.size == 1)
  for index, weight in kgs.join([]) {
    is_good = (weight - kg).abs() * 20 < kg
    if is_plain or not is_good { expect (judged[index] == :accepted) == is_good }
  }
}

// Each of 200 animals crosses twice a day for 60 days. Its gut fill varies by 3% either way, and a
// quarter of its weights are spoiled, by 15% or more.
test "in a simulated herd, no spoiled weight is accepted and 99% of the good ones are" {
  var rng = random.new(1), good = 0, kept = 0
  for _ in 0..200 {
    (start, gain) = (150_000 + rng.below(400_000), rng.below(2_000) - 500)
    percents = List.filled_by(120, _ => match rng.below(8) {
      0 => 130 + rng.below(90)
      1 => 30 + rng.below(56)
      else => 97 + rng.below(7)
    })

    readings = List.filled_by(120, index => {
      reading(index / 2, 6 + index % 2 * 10, (start + gain * (index / 2)) * percents[index] / 100)
    })

    for index, judged in verdicts(readings) {
      if 97 <= percents[index] <= 103 {
        good += 1
        if judged == :accepted { kept += 1 }
      } else {
        expect judged != :accepted
      }
    }
  }

  expect kept * 100 >= good * 99
}

// The weight that's so many thousandths off this one, to the 100 g that a platform sends.
fn off_by(grams: Int, thousandths: Int) -> Int {
  (grams * (1_000 + thousandths) / 1_000).round_down(100)
}

test "a run that good weights outnumber is rejected, whatever its place, length and size" {
  (start, gain) = each((300_000, 0), (100_000, 1_500), (250_000, 750), (600_000, -2_000))
  for thousandths in [-200, -120, -62, 62, 80, 120, 200] {
    for first in 0..30 {
      for end in first + 1..=min(first + 7, 30) {
        judged = verdicts(List.filled_by(30, day => {
          reading(
            day,
            6,
            off_by(start + gain * day, if first <= day < end { thousandths } else { 0 }),
          )
        }))

        spoiled: Verdict = if thousandths > 0 { :too_heavy } else { :too_light }
        expect judged
          == List.filled_by(30, day => if first <= day < end { spoiled } else { :accepted })
      }
    }
  }
}

// An animal grows steadily, and crosses up to three times a day or misses most days. Its weights go
// off the line and back at any time, by a little or a lot, in steps and in ramps.
test "where most visits are on one line, a weight is accepted just if it's near that" (seed: u32) {
  var rng = random.new(seed), readings = List<Reading>(), thousandths = 0, drift = 0
  (start, gain) = (100 * (1_000 + rng.below(5_000)), 100 * (rng.below(41) - 10))
  (per_day, one_in, lasting) = (1 + rng.below(3), 1 + rng.below(3), 1 + rng.below(8))
  for day in 0..45 {
    for turn in 0..per_day {
      if rng.below(lasting) == 0 {
        sign = 2 * rng.below(2) - 1
        thousandths = if rng.below(5) < 3 { 0 } else { sign * (20 + rng.below(200)) }
        drift = thousandths.sign() * rng.below(2) * rng.below(5)
      }

      thousandths += drift
      if rng.below(one_in) > 0 { continue }
      readings.push(reading(day, 6 * turn, off_by(start + gain * day, thousandths)))
    }
  }

  for judged in judge(readings, 0, 45) {
    around = readings.filter(each => (each.day - judged.day).abs() <= 14)
    on_line = around.filter(each => each.grams == start + gain * each.day)

    // Two lines that cross share a day's visits, so with a smaller lead each could have most.
    if 2 * on_line.size <= around.size + per_day { continue }
    if Set.of(on_line.map(each => each.day)).size < 7 { continue }
    expected = start + gain * judged.day
    for each in judged.readings {
      is_close = 100 * ((each.grams else continue) - expected).abs() <= 6 * expected
      expect (verdict(each.grams, judged.trend) == :accepted) == is_close
    }
  }
}

// Gut fill varies by `noise` percent either way, and each animal has a run of `days` when its
// weights are `percent` too high or too low. It's in the middle of its record, or at the end.
data Runs { noise: Int, percent: Int, days: Int = 5, hours_apart: Int = 24 }

// Of every 1,000, how many spoiled weights are accepted, and how many good ones aren't.
fn Runs.mistakes(self) -> (Int, Int) {
  var rng = random.new(1), spoiled = List<Verdict>(), good = List<Verdict>()
  for animal in 0..400 {
    (start, gain) = (150_000 + rng.below(400_000), rng.below(2_000) - 500)
    (first, sign) = (if animal % 2 == 0 { 45 - @days } else { 18 }, 2 * rng.below(2) - 1)
    readings = List
      .filled_by(45 * 24 / @hours_apart, turn => {
        hour = 45 * 24 - 1 - @hours_apart * turn
        full = off_by(start + gain * hour / 24, rng.below(20 * @noise + 1) - 10 * @noise)
        step = if first <= hour / 24 < first + @days { 10 * sign * @percent } else { 0 }
        reading(hour / 24, hour % 24, off_by(full, step))
      })
      .reversed()

    for index, judged in verdicts(readings) {
      if first <= readings[index].day < first + @days {
        spoiled.push(judged)
      } else {
        good.push(judged)
      }
    }
  }

  (
    (1_000 * spoiled.count(each => each == :accepted)).ceil_div(spoiled.size),
    (1_000 * good.count(each => each != :accepted)).ceil_div(good.size),
  )
}

// The limits are what was measured, and README.md quotes two of them.
test "in a noisy herd, few weights of a run are accepted, and few good ones are lost" {
  set_time_limit(120s)
  (runs, most_accepted, most_lost) = each(
    (Runs { noise: 1, percent: 12 }, 0, 0),
    (Runs { noise: 1, percent: 8 }, 11, 0),
    (Runs { noise: 2, percent: 12 }, 1, 0),
    (Runs { noise: 2, percent: 8 }, 223, 1),
    (Runs { noise: 3, percent: 15 }, 1, 0),
    (Runs { noise: 3, percent: 12 }, 9, 0),
    (Runs { noise: 3, percent: 8 }, 408, 2),
    (Runs { noise: 5, percent: 12 }, 195, 41),
    (Runs { noise: 3, percent: 12, days: 7 }, 28, 1),
    (Runs { noise: 3, percent: 12, hours_apart: 12 }, 5, 1),
    (Runs { noise: 3, percent: 12, hours_apart: 72 }, 19, 4),
  )

  (accepted, lost) = runs.mistakes()
  expect accepted <= most_accepted
  expect lost <= most_lost
}

test "noise alone is seldom taken for a run" {
  (noise, most_lost) = each((3, 0), (4, 3), (5, 23))
  expect Runs { noise, percent: 0 }.mistakes().1 <= most_lost
}

test "a calf that grew while it was away is accepted at once if seven days are on its line" {
  calf = List.filled_by(15, day => reading(day, 6, 60_000 + 1_500 * day))
  expect verdicts(calf[..6] + calf[14..]) == List.filled(7, Verdict.accepted)
  expect verdicts(calf[..5] + calf[14..])[5] == :unconfirmed
}
