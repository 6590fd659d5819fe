// The second way to pick out an animal's own visits, which allows for noise. A step isn't growth,
// so they're the longest chain of visits that follow on from each other without one.
import time { DayNumber }
import ./lines { fit, Line }
import ./verdicts { tolerance }
import ./visits { Visit }

// In grams, what an animal may put on for each whole day that it stays away.
const gain_while_away = 2_000

// These tell noise from a run. They were chosen on simulated cattle, as in trend.tests.
const noise_percent = 10
const most_switches = 6

// The line through the longest chain, and any other visits that are near it. Returns none unless
// that chain has most of the visits, and the rest look like runs and not like noise.
pub fn chain_line(day: DayNumber, visits: [Visit]) -> Line? {
  is_chained = in_longest_chain(visits)
  var chain = List<Visit>()
  for index, visit in visits {
    if is_chained[index] { chain.push(visit) }
  }

  if 2 * chain.size <= visits.size { return none }
  line = try fit(day, chain)

  // Very noisy weights form several chains too. But unlike a run, they stay close to the longest
  // one's line, and keep leaving that chain and coming back.
  if switches_close_to(line, visits, is_chained) > most_switches { return none }

  near = visits.filter(visit => line.passes_near(visit))
  if near == chain { line } else { fit(day, near) else line }
}

// Each visit joins the chain whose last weight is nearest, unless it's a step from that. So the
// good weights pick up again after a run of spoiled ones.
fn in_longest_chain(visits: [Visit]) -> List<Bool> {
  var ends = List<Visit>(), sizes = List<Int>()
  chains = visits.map(visit => {
    if ends.find_min_by(end => (visit.grams - end.grams).abs()) is some(nearest)
        and not is_step(ends[nearest], visit) {
      ends[nearest] = visit
      sizes[nearest] += 1
      return nearest
    }

    ends.push(visit)
    sizes.push(1)
    ends.size - 1
  })

  longest = sizes.find_max_by(size => size)
  chains.map(chain => chain == longest)
}

fn is_step(earlier: Visit, later: Visit) -> Bool {
  days_away = max(later.day - earlier.day - 1, 0)
  change = later.grams - earlier.grams
  room = tolerance(earlier.grams)
  change < -room or change > room + gain_while_away * days_away
}

// How often the visits that are close to the line go into the chain or out of it.
fn switches_close_to(line: Line, visits: [Visit], is_chained: [Bool]) -> Int {
  var switches = 0, previous: Int? = none
  for index, visit in visits {
    if line.distance_to(visit) * 100 > line.grams * noise_percent { continue }
    if previous is some(before) and is_chained[before] != is_chained[index] { switches += 1 }
    previous = index
  }

  switches
}
