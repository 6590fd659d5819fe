// A group's daily gain from one period to the next. Each animal is compared only with itself.
import ./units { KgPerDay }
import ./weights { DayWeight }

// Totals over the animals that were weighed in both periods. `hours` is the time between each
// animal's two mean weights.
pub data Gain { head: Int = 0, earlier_grams: Int = 0, later_grams: Int = 0, hours: Int = 0 }

// Adds one animal, given its weights in the two periods. The later one begins on the day `split`.
pub fn Gain.add(edit self, weights: [DayWeight], split: Int) {
  // An animal that was weighed in only one period changes nothing, however heavy or light it is.
  claim if weights.any(weight => weight.day < split)
      and weights.any(weight => weight.day >= split) {
    @head == old @head + 1 and @hours >= old @hours + 24
  } else {
    self == old self
  }

  // An animal that lost no weight never makes the group look lighter.
  claim if never_falls(weights) {
    @later_grams - @earlier_grams >= old @later_grams - old @earlier_grams
  }

  earlier = mean(weights.filter(weight => weight.day < split)) else return
  later = mean(weights.filter(weight => weight.day >= split)) else return
  @head += 1
  @earlier_grams += earlier.grams
  @later_grams += later.grams
  @hours += later.hour - earlier.hour
}

spec fn never_falls(weights: [DayWeight]) -> Bool {
  every a in weights {
    every b in weights {
      if a.day < b.day { a.grams <= b.grams }
    }
  }
}

// A mean weight, and the mean time of the weights, in hours since 1970.
data Mean { grams: Int, hour: Int }

fn mean(weights: [DayWeight]) -> Mean? {
  claim (result is none) == weights.is_empty()

  // Each mean is between the least and the greatest of its values.
  claim if result is some(middle) {
    weights.any(weight => weight.grams <= middle.grams)
      and weights.any(weight => weight.grams >= middle.grams)
  }

  claim if result is some(middle) {
    weights.any(weight => 24 * weight.day <= middle.hour)
      and weights.any(weight => 24 * weight.day >= middle.hour)
  }

  if weights.is_empty() { return none }
  proof mean_is_between(weights, weight => weight.grams)
  proof mean_is_between(weights, weight => 24 * weight.day)
  Mean {
    grams: weights.sum(weight => weight.grams).floor_div(weights.size),
    hour: weights.sum(weight => 24 * weight.day).floor_div(weights.size),
  }
}

proof fn mean_is_between(weights: [DayWeight], value: fn(DayWeight) -> Int) {
  require weights.size > 0
  claim any weight in weights { value(weight) <= weights.sum(value).floor_div(weights.size) }
  claim any weight in weights { value(weight) >= weights.sum(value).floor_div(weights.size) }
}

// All the weight gained, over all the time that it took. A mean of the animals' own rates would let
// one that was weighed just before and after the split turn a drink into a huge gain.
pub fn Gain.per_day(self) -> KgPerDay? {
  claim (result is none) == (@hours <= 0)
  claim if result is some(rate) and @later_grams >= @earlier_grams { rate >= 0 }

  if @hours <= 0 { return none }
  units.kg_per_day(@later_grams - @earlier_grams, @hours)
}
