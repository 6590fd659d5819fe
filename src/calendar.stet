// Rules about the times that callers send.
import error

// How far a platform's or a phone's clock may run ahead of ours.
const clock_allowance = 5m

// Refuses a time that hasn't come yet.
pub fn check_past(field: Str, at: Moment, now: Moment) {
  if at > now + clock_allowance {
    fail error.with_field(error.bad_request("that time hasn't come yet", code: "future"), field)
  }
}
