import random
import ./samples { weighed }

fn gain_of(herd: [List<(Int, Int)>]) -> Gain {
  var gain = Gain {}
  for animal in herd {
    gain.add(animal.map(((day, kg)) => weighed(day, kg * 1_000)), 7)
  }

  gain
}

test "gain is over the days between each animal's own weights" {
  gain = gain_of([[(0, 300), (2, 302), (11, 311)], [(5, 400), (10, 402)]])
  expect gain.head == 2 and gain.per_day() == 0.8  // 12 kg in 15 days
}

test "a loss shows as one" { expect gain_of([[(0, 300), (10, 295)]]).per_day() == -0.5 }

test "with no animal in both periods there's no gain, not even zero" {
  expect gain_of([[(0, 600)], [(10, 200)], []]).per_day() is none
}

type Day = Int where 0 <= it < 14
type StartKg = Int where 100 <= it <= 900

test "if every animal gains 1 kg a day, so does the herd, whoever is weighed when" (
  herd: List<(StartKg, List<Day>)>,
) {
  gain =
    gain_of(herd.map(((kg, days)) => Set.of(days).keys().sorted().map(day => (Int(day), kg + day))))
  if gain.per_day() is some(rate) { expect rate == 1 } else { expect gain.head == 0 }
}

// Three animals are weighed on drawn days of two periods of up to 90. The answer is worked out over
// the product of the six counts, so nothing is divided until the end.
test "a gain is the exact one, rounded once" (seed: u32) {
  var rng = random.new(seed), gain = Gain {}, grams: i128 = 0, days: i128 = 0, over: i128 = 1
  length = 1 + rng.below(each(7, 90))
  for _ in 0..3 {
    var weights = List<DayWeight>()
    for (first, sign) in [(0, -1), (length, 1)] {
      drawn = Set.of(List.filled_by(1 + rng.below(4 * length), _ => first + rng.below(length)))
      in_period =
        drawn.keys().sorted().map(day => weighed(day, 300_000 + 2_000 * day + rng.below(9_000)))
      grams = grams * in_period.size + over * sign * in_period.sum(weight => weight.grams)
      days = days * in_period.size + over * sign * in_period.sum(weight => weight.day)
      over *= in_period.size
      weights.append(in_period)
    }

    gain.add(weights, length)
  }

  expect gain.per_day().map(rate => i128(rate.units)) == grams.div_round(10 * days, :half_even)
}
