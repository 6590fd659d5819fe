// The station's days, and rules about the times that callers send.
import error
import settings
import time { Date, DayNumber }

// Days begin at midnight on the station's clocks. Nothing that's stored depends on this.
pub data Calendar { utc_offset: Duration }

pub fn Calendar.from_settings() -> Calendar {
  Calendar { utc_offset: 1m * (settings.int("UTC_OFFSET_MINUTES", -12 * 60, 14 * 60) else 0) }
}

pub fn Calendar.day_of(self, at: Moment) -> DayNumber { time.date(at + @utc_offset).day_number() }

pub fn Calendar.start_of(self, day: Int) -> Moment { Moment.epoch() + 24h * day - @utc_offset }

// The day that a caller asked for, or else today.
pub fn Calendar.day_or_today(self, date: Date?, now: Moment) -> DayNumber {
  date?.day_number() else @day_of(now)
}

test "a day begins at the station's midnight" (minutes: i16, day: u16) {
  calendar = Calendar { utc_offset: 1m * minutes }
  expect calendar.day_of(calendar.start_of(day)) == day
  expect calendar.day_of(calendar.start_of(day) - 1us) == Int(day) - 1
}

// How far a platform's or a phone's clock may run ahead of ours.
const clock_allowance = 5m

// The start of 2001. A clock that has lost its time starts again from 1970 or 2000.
const earliest_time = Moment.from_seconds(978_307_200)

// Refuses a time that hasn't come yet, or that's from a clock that hasn't been set.
pub fn check_past(field: Str, at: Moment, now: Moment) {
  if at > now + clock_allowance {
    fail error.with_field(error.bad_request("that time hasn't come yet", code: "future"), field)
  }

  if at < earliest_time {
    fail error.with_field(error.bad_request("that time is before 2001", code: "unset_clock"), field)
  }
}
