// The day that a request is about. Days are in UTC.
import error
import time { Date }
import ./barrel { Day }

pub fn today() -> Date { time.date(Clock.now()) }

// The day that something was done, which is today unless the caller says otherwise.
pub fn day_done(given: Day?) -> Date {
  on = given else return today()
  if on > today() {
    fail error.bad_request("That day hasn't come yet.", "in_the_future")
  }

  on
}
