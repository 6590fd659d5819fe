// The believable weights that are left once the spoiled ones are gone.
import time { DayNumber }
import ./spans { covers, gaps, include, is_in_order, Span }
import ./stays { Stay }
import ./trend { JudgedDay }
import ./units { Grams }
import ./verdicts { verdict }
import ./visits { Reading }

spec fn accepted_among(readings: [Reading], trend: Grams?, times: [Span]) -> [Reading] {
  readings.filter(
    reading => covers(times, reading.at) and verdict(reading.grams, trend) == :accepted
  )
}

spec fn accepted_on(day: JudgedDay, times: [Span]) -> [Reading] {
  accepted_among(day.readings, day.trend, times)
}

// The mean of the day's accepted weights, of those that were taken at one of those times.
pub fn weight_on(day: JudgedDay, times: [Span]) -> Grams? {
  proved require is_in_order(times) and every span in times { span.from < span.to }

  // It's none only if no such weight was accepted.
  claim (result is not none) == day.readings.any(reading => {
    covers(times, reading.at) and verdict(reading.grams, day.trend) == :accepted
  })

  // A rejected weight has no part in it.
  claim if result is some(grams) {
    grams
      == accepted_on(day, times).sum(reading => reading.grams else 0) / accepted_on(day, times).size
  }

  // However wild the day's readings were, its weight is close to the trend.
  claim if result is some(grams) {
    day.trend is some(expected) and 94 * expected <= 100 * grams <= 106 * expected
  }

  var total = 0, count = 0
  for index, reading in day.readings {
    invariant count == accepted_among(day.readings[..index], day.trend, times).size
    invariant total
      == accepted_among(day.readings[..index], day.trend, times).sum(each => each.grams else 0)

    if include(times, reading.at) and verdict(reading.grams, day.trend) == :accepted {
      total += reading.grams else panic("an accepted reading has a weight")
      count += 1
    }
  }

  if count == 0 { none } else { total / count }
}

// Only this module can make one, and gains and forecasts take no other kind of weight. So a weight
// can't reach them if it was rejected, or if the animal was still empty from a move.
pub type DayWeight { pub readonly day: DayNumber, pub readonly grams: Grams }

// The day's accepted readings from that span, apart from those in the first 24 hours of a stay.
pub spec fn usable_on(day: JudgedDay, stays: [Stay], during: Span) -> [Reading] {
  day.readings.filter(reading => {
    during.has(reading.at)
      and verdict(reading.grams, day.trend) == :accepted
      and not is_settling(stays, reading.at)
  })
}

spec fn is_settling(stays: [Stay], moment: Moment) -> Bool {
  any stay in stays {
    stay.during.from <= moment and moment - stay.during.from < 24h
  }
}

// The weights that an animal with these stays had `during` that span. A day counts once, however
// often it crossed.
pub fn daily_weights(days: [JudgedDay], stays: [Stay], during: Span) -> List<DayWeight> {
  claim every weight in result {
    any day in days {
      usable = usable_on(day, stays, during)
      day.day == weight.day
        and not usable.is_empty()
        and weight.grams == usable.sum(reading => reading.grams else 0) / usable.size
    }
  }

  claim every day in days {
    if not usable_on(day, stays, during).is_empty() {
      any weight in result { weight.day == day.day }
    }
  }

  settled = gaps(stays.map(stay => stay.settling()), during)
  prove every moment: Moment {
    covers(settled, moment) == (during.has(moment) and not is_settling(stays, moment))
  }

  days.filter_map(day => DayWeight { day: day.day, grams: try weight_on(day, settled) })
}
