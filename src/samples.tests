// Values for the tests of pure functions.
import time { DayNumber }
import ./spans { all_time }
import ./trend { JudgedDay }
import ./units { Grams }
import ./visits { Reading }
import ./weights { daily_weights, DayWeight }

// The weight of a day that had one reading, which was right on the trend.
pub fn weighed(day: DayNumber, grams: Grams) -> DayWeight {
  reading = Reading { at: Moment.epoch() + 24h * day, day, grams }
  daily_weights([JudgedDay { day, trend: grams, readings: [reading] }], [], all_time)[0]
}
