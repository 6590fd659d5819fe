import ./samples { weighed }

fn on_line(days: [Int], grams_per_day: Int) -> List<DayWeight> {
  days.map(day => weighed(day, 300_000 + grams_per_day * day))
}

type Slope = Int where -3_000 <= it <= 3_000
type Between = Int where 0 < it < 41

test "weights on a line give that line, however they're spaced" (
  slope: Slope,
  more: List<Between>,
) {
  days = Set.of([0, 1, 2, 3, 41] + more.map(day => Int(day))).keys().sorted()
  expect growth_of(on_line(days, slope), 41)
    == Growth { day: 41, grams: 300_000 + 41 * slope, grams_per_day: slope }
}

test "a full belly on the last day moves the line only a little" {
  var weights = on_line(List.filled_by(42, day => day), 1_000)
  weights[41] = weighed(41, weights[41].grams + 15_000)
  expect growth_of(weights, 41) == Growth { day: 41, grams: 342_361, grams_per_day: 1_049 }
}

test "a line needs five days' weights, over two weeks, ending in the last two weeks" {
  expect growth_of(on_line([0, 1, 2, 3, 14], 500), 28) is not none
  expect growth_of(on_line([0, 1, 2, 14], 500), 28) is none
  expect growth_of(on_line([0, 1, 2, 3, 13], 500), 14) is none
  expect growth_of(on_line([0, 1, 2, 3, 14], 500), 29) is none
  expect growth_of([], 0) is none
}

test "a date is rounded up, is never in the past, and isn't given for decades away" {
  growth = Growth { day: 100, grams: 400_000, grams_per_day: 800 }
  expect outlook(growth, 410_000, 100) == :likely_on(113)
  expect outlook(growth, 401_000, 110) == :likely_on(110)
  expect outlook(Growth { ..growth, grams_per_day: 1 }, 410_000, 100) == :too_slow
}
