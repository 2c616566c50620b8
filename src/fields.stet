// The values that several routes read and write.
import error
import json { Json }
import sql { Row }
import time
import server/owned

type ShortText = Text where 1 <= it.char_count() <= 100

// This is for requests. A row has a Text, since one that was saved earlier may be blank.
pub type Name = ShortText where not it.is_blank(), "can't be blank"

// A year outside this century is a slip, and would make a calendar of many thousands of days.
pub type Day = time.Date where 2000 <= it.year <= 2099, "must be in the years 2000 to 2099"

pub fn check_order(first_day: Day, last_day: Day?) {
  if last_day is some(last) and last < first_day {
    fail error.bad_request("last_day can't be before first_day.", code: "days_out_of_order")
  }
}

const max_assignment_days = 365

// These are the days at the incident, in a proposal or a booking.
pub fn check_assignment(first_day: Day, last_day: Day) {
  check_order(first_day, last_day)
  if time.days_between(first_day, last_day) >= max_assignment_days {
    fail error.bad_request("An assignment is at most 365 days.", code: "too_long")
  }
}

// Codes have one spelling, so that the same qualification always matches.
pub type QualificationCode = Text where is_code(it), "must be 1 to 16 capital letters, digits or -"

fn is_code(text: Str) -> Bool {
  1 <= text.size <= 16 and text.bytes.all(byte => byte is 'A'..='Z' | '0'..='9' | '-')
}

// Reads a list's `after` and `limit` from the query string.
pub type Paging = owned.Wanted<100>

// The body of a request that moves the end of an entry or a booking.
pub data NewLastDay is Json { last_day: Day }

// The reply to a request that adds a row.
pub data Added is Json, Row { id: Int }
