// The believable weights that are left once the spoiled ones are gone.
import time { DayNumber }
import ./spans { Span }
import ./trend { JudgedDay, Reading, verdict }
import ./units { Grams }

pub spec fn accepted_on(day: JudgedDay, during: Span) -> [Reading] {
  day.readings.filter(
    reading => during.has(reading.at) and verdict(reading.grams, day.trend) == :accepted
  )
}

// The mean of the day's accepted weights, of those that were taken `during` that span.
pub fn weight_on(day: JudgedDay, during: Span) -> Grams? {
  // It's none only if no such weight was accepted.
  claim (result is not none) == day.readings.any(reading => {
    during.has(reading.at) and verdict(reading.grams, day.trend) == :accepted
  })

  // A rejected weight has no part in it.
  claim if result is some(grams) {
    grams
      == accepted_on(day, during).sum(reading => reading.grams else 0)
        / accepted_on(day, during).size
  }

  // However wild the day's readings were, its weight is close to the trend.
  claim if result is some(grams) {
    day.trend is some(expected) and 94 * expected <= 100 * grams <= 106 * expected
  }

  var total = 0, count = 0
  for reading in day.readings {
    if during.has(reading.at) and verdict(reading.grams, day.trend) == :accepted {
      total += reading.grams else panic("an accepted reading has a weight")
      count += 1
    }
  }

  if count == 0 { none } else { total / count }
}

// Only this module can make one, and gains and forecasts take no other kind of weight. So a weight
// can't reach them without having been accepted.
pub type DayWeight { pub readonly day: DayNumber, pub readonly grams: Grams }

// A day counts once, however often the animal crossed on it.
pub fn daily_weights(days: [JudgedDay], during: Span) -> List<DayWeight> {
  claim every weight in result {
    any day in days {
      day.day == weight.day and weight_on(day, during) == weight.grams
    }
  }

  claim every day in days {
    if not accepted_on(day, during).is_empty() {
      any weight in result { weight.day == day.day }
    }
  }

  days.filter_map(day => DayWeight { day: day.day, grams: try weight_on(day, during) })
}
