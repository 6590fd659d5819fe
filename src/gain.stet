// A group's daily gain from one period to the next. Each animal is compared only with itself.
import big { Integer }
import ./means { in_parts, parts }
import ./units { Kg, KgPerDay }
import ./weights { DayWeight }

// Totals over the animals that were weighed in both periods. `days` is the time between each
// animal's two mean weights. All but `head` are in `means.parts`.
pub data Gain {
  head: Int = 0,
  earlier_grams: Integer = Integer.from_int(0),
  later_grams: Integer = Integer.from_int(0),
  days: Integer = Integer.from_int(0),
}

spec fn Gain.change(self) -> Int { @later_grams.value() - @earlier_grams.value() }

// Adds one animal, given its weights in the two periods. The later one begins on the day `split`.
pub fn Gain.add(edit self, weights: [DayWeight], split: Int) {
  // An animal that was weighed in only one period changes nothing, however heavy or light it is.
  claim if weights.any(weight => weight.day < split)
      and weights.any(weight => weight.day >= split) {
    @head == old @head + 1 and @days.value() >= (old @days).value() + in_parts(1)
  } else {
    self == old self
  }

  // An animal that lost no weight never makes the group look lighter.
  claim if never_falls(weights) { @change() >= (old self).change() }

  earlier = mean(weights.filter(weight => weight.day < split)) else return
  later = mean(weights.filter(weight => weight.day >= split)) else return
  @head += 1
  @earlier_grams = @earlier_grams.add(earlier.grams)
  @later_grams = @later_grams.add(later.grams)
  @days = @days.add(later.day.sub(earlier.day))
}

spec fn never_falls(weights: [DayWeight]) -> Bool {
  every a in weights {
    every b in weights {
      if a.day < b.day { a.grams <= b.grams }
    }
  }
}

// A mean weight, and the mean of the weights' days, in parts.
data Mean { grams: Integer, day: Integer }

fn mean(weights: [DayWeight]) -> Mean? {
  claim (result is none) == weights.is_empty()

  // Each mean is between the least and the greatest of its values.
  claim if result is some(middle) {
    weights.any(weight => in_parts(weight.grams) <= middle.grams.value())
      and weights.any(weight => in_parts(weight.grams) >= middle.grams.value())
  }

  claim if result is some(middle) {
    weights.any(weight => in_parts(weight.day) <= middle.day.value())
      and weights.any(weight => in_parts(weight.day) >= middle.day.value())
  }

  if weights.is_empty() { return none }
  proof mean_is_between(weights, weight => weight.grams)
  proof mean_is_between(weights, weight => weight.day)
  Mean {
    grams: means.mean(weights.sum(weight => weight.grams), weights.size),
    day: means.mean(weights.sum(weight => weight.day), weights.size),
  }
}

proof fn mean_is_between(weights: [DayWeight], value: fn(DayWeight) -> Int) {
  require weights.size > 0
  claim any weight in weights { value(weight) * weights.size <= weights.sum(value) }
  claim any weight in weights { value(weight) * weights.size >= weights.sum(value) }
}

// All the weight gained, over all the time that it took. A mean of the animals' own rates would let
// one that was weighed just before and after the split turn a drink into a huge gain.
pub fn Gain.per_day(self) -> KgPerDay? {
  claim (result is none) == (@days.value() == 0)
  claim if result is some(rate) and @days.value() > 0 and @change() >= 0 { rate >= 0 }

  KgPerDay.units(try means.rounded(@later_grams.sub(@earlier_grams), @days.mul_int(10)))
}

// The group's mean weight, given one of its totals.
pub fn Gain.mean_kg(self, grams: Integer) -> Kg? {
  Kg.units(try means.rounded(grams, parts.mul_int(100 * @head)))
}
