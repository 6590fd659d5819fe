// The first way to pick out an animal's own visits, which is exact but needs weights with no noise.
import ./lines { Line, steepest_slope }
import ./visits { days_in, Visit }

// A weight is right on a line if it's within this many grams, which allows for rounding.
const rounding = 250

// Any two days' weights are on some line, so it takes three to show a steady one.
const min_steady_days = 3

// The search looks at up to this many visits at a time.
const hand_size = 10

// The visits that are right on one line, or none unless most are.
//
// Trying every line on every visit would be slow, so they're dealt into hands. Such a line has most
// of some hand, and so it has two that are half that hand apart, or else the two at its ends.
pub fn on_steady_line(visits: [Visit]) -> List<Visit>? {
  hands = visits.size.ceil_div(hand_size)
  var hand = List<Visit>()
  for first in 0..hands {
    hand.clear()
    for index in first..visits.size by hands { hand.push(visits[index]) }
    apart = hand.size / 2
    for index in 0..=hand.size - apart {
      (earlier, later) = if index + apart < hand.size {
        (index, index + apart)
      } else {
        (0, hand.size - 1)
      }

      line = line_through(hand[earlier], hand[later]) else continue
      if not (has_most(line, hand) and has_most(line, visits)) { continue }
      steady = visits.filter(visit => is_on(line, visit))
      if days_in(steady) >= min_steady_days { return steady }
    }
  }

  none
}

// Returns none unless an animal could grow along it.
fn line_through(earlier: Visit, later: Visit) -> Line? {
  if earlier.day == later.day { return none }
  slope = (later.grams - earlier.grams) / (later.day - earlier.day)
  if slope.abs() > steepest_slope { return none }
  Line { day: earlier.day, grams: earlier.grams, slope }
}

fn has_most(line: Line, visits: [Visit]) -> Bool {
  2 * visits.count(visit => is_on(line, visit)) > visits.size
}

fn is_on(line: Line, visit: Visit) -> Bool { line.distance_to(visit) <= rounding }
