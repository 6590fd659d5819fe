// When an animal is likely to reach sale weight, if it keeps growing as it has lately.
import time { DayNumber }
import ./units { Grams }
import ./weights { DayWeight }

// Growth is taken from this many days, ending today.
pub const basis_days = 42

const min_weights = 5
const min_days_apart = 14
const max_days_since_weighed = 14

// Feed changes with the seasons, so a date that's further off than this would mean nothing.
const horizon_days = 730

// A straight line through an animal's weights. `grams` is its height on `day`, the last one
// weighed.
pub data Growth { day: DayNumber, grams: Int, grams_per_day: Int }

// Fits a line by least squares, to weights from the last `basis_days` in order of day. Returns none
// if they're too few, too close together or too old to go by.
pub fn growth_of(weights: [DayWeight], today: DayNumber) -> Growth? {
  if weights.size < min_weights { return none }
  last_day = weights[weights.size - 1].day
  if last_day - weights[0].day < min_days_apart or today - last_day > max_days_since_weighed {
    return none
  }

  count = weights.size
  days = weights.sum(weight => weight.day - last_day)
  grams = weights.sum(weight => weight.grams)
  squares = weights.sum(weight => (weight.day - last_day).pow(2))
  products = weights.sum(weight => (weight.day - last_day) * weight.grams)
  slope = (count * products - days * grams) / (count * squares - days * days)
  Growth { day: last_day, grams: (grams - slope * days) / count, grams_per_day: slope }
}

pub type Outlook = ready | likely_on(Int) | not_gaining | too_slow

pub fn outlook(growth: Growth, sale: Grams, today: DayNumber) -> Outlook {
  claim (result is :ready) == (growth.grams >= sale)
  claim (result is :not_gaining) == (growth.grams < sale and growth.grams_per_day <= 0)
  claim if result is :too_slow { grams_on(growth, today + 730) < sale }

  // The day is the first, from today on, when the line is at sale weight.
  claim if result is :likely_on(day) {
    today <= day <= today + 730
      and grams_on(growth, day) >= sale
      and (day == today or grams_on(growth, day - 1) < sale)
  }

  if growth.grams >= sale { return :ready }
  if growth.grams_per_day <= 0 { return :not_gaining }
  day = max(today, growth.day + (sale - growth.grams).ceil_div(growth.grams_per_day))
  if day > today + horizon_days { :too_slow } else { :likely_on(day) }
}

spec fn grams_on(growth: Growth, day: Int) -> Int {
  growth.grams + growth.grams_per_day * (day - growth.day)
}
