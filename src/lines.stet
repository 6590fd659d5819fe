// Fits a line to visits. It goes by medians, so one spoiled weight can't pull it, however far out
// it is or however early it came.
import time { DayNumber }
import ./verdicts { could_agree, is_near, tolerance }
import ./visits { Visit }

// In grams a day. Cattle don't gain or lose faster than this for weeks on end.
pub const steepest_slope = 3_000

// `grams` is its height on `day`, and `slope` is in grams a day.
pub data Line { day: DayNumber, grams: Int, slope: Int }

pub fn Line.distance_to(self, visit: Visit) -> Int {
  (carried_to(@day, visit, @slope) - @grams).abs()
}

pub fn Line.passes_near(self, visit: Visit) -> Bool {
  is_near(carried_to(@day, visit, @slope), @grams)
}

// Good weights bunch together and spoiled ones scatter, so the line goes through the middle of the
// largest bunch. Returns none if there are no visits.
pub fn fit(day: DayNumber, visits: [Visit]) -> Line? {
  slope = slope_of(visits)
  Line { day, grams: try middle(largest_bunch(carried(visits, day, slope))), slope }
}

// The most of these visits that could all be near one line that runs alongside this one.
pub fn Line.most_alongside(self, visits: [Visit]) -> Int {
  largest_bunch(carried(visits, @day, @slope)).size
}

// What the visit would have weighed on that day.
fn carried_to(day: DayNumber, visit: Visit, slope: Int) -> Int {
  visit.grams + slope * (day - visit.day)
}

// What each visit would have weighed on that day, lightest first.
fn carried(visits: [Visit], day: DayNumber, slope: Int) -> List<Int> {
  var weights = visits.map(visit => carried_to(day, visit, slope))
  weights.sort()
  weights
}

// The longest run of these sorted weights that could all be near one trend.
fn largest_bunch(sorted: [Int]) -> [Int] {
  var start = 0, best = sorted[..0]
  for end, heaviest in sorted {
    while start < end and not could_agree(sorted[start], heaviest) { start += 1 }
    if end + 1 - start > best.size { best = sorted[start..end + 1] }
  }

  best
}

// Pairs each visit in the first half with one in the second, leaves out the pairs that growth can't
// explain, and takes the median of the others' slopes.
fn slope_of(visits: [Visit]) -> Int {
  apart = visits.size / 2
  var slopes = List<Int>()
  for index in 0..visits.size - apart {
    (earlier, later) = (visits[index], visits[index + apart])
    (days, change) = (later.day - earlier.day, later.grams - earlier.grams)
    if days > 0 and change.abs() <= steepest_slope * days + tolerance(earlier.grams) {
      slopes.push(change / days)
    }
  }

  // A level line settles a tie, and is all there is if nothing shows growth.
  if slopes.size % 2 == 0 { slopes.push(0) }
  slopes.sort()
  (middle(slopes) else panic("there's an odd number")).clamp(-steepest_slope, steepest_slope)
}

// Of an even number it's the lower middle one, since the mean of a good weight and a spoiled one is
// neither.
fn middle(sorted: [Int]) -> Int? { sorted.get((sorted.size - 1) / 2) }
