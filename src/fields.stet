// The kinds of value that requests have in common. Each is checked as it's read.
import error
import time { Date }
import server/http
import server/owned

pub type Name = Text
  where not it.is_blank() and it.char_count() <= 100, "must have 1 to 100 characters"

pub type Remark = Text
  where not it.is_blank() and it.char_count() <= 2000, "must have 1 to 2,000 characters"

// A serial number, a batch's code or a box's label. Each has one spelling, so that a meter can't be
// counted twice as "ab1" and "AB1".
pub type Code = Text where is_code(it), "must be 1 to 64 capital letters, digits, - or _"

fn is_code(text: Str) -> Bool {
  1 <= text.size <= 64 and text.bytes.all(byte => byte is 'A'..='Z' | '0'..='9' | '-' | '_')
}

// A list's `after` and `limit`, from the query string.
pub type Paging = owned.Wanted<200>

// How many meters one request may list, and the room that a route needs to read that many.
pub const max_listed = 10_000
pub const long_lists = http.Options { max_body: 2_000_000, cpu: 2s }

pub type Serials = List<Code> where 1 <= it.size <= max_listed, "must list 1 to 10,000 meters"

// Names the meter that a refusal is about, since a request may list thousands.
pub fn about(serial: Str, take refusal: error.Error) -> error.Error {
  error.with_field(refusal, serial, logged_as: "a meter")
}

pub fn check_distinct(serials: [Code]) {
  var seen = Set<Text>()
  for serial in serials {
    if not seen.add(serial) {
      fail about(serial, error.bad_request("is listed twice", code: "listed_twice"))
    }
  }
}

// A date in a request says when something happened, so it's never after today.
pub fn check_day(field: Literal, day: Date, earliest: Date, earliest_is: Literal) {
  claim if day < earliest {
    fails
  } else {
    any Clock.now() returned now { succeeds == (day <= time.date(now)) }
  }

  if day < earliest or day > today() {
    fail bad_date(field, "can't be before {earliest_is}, or after today")
  }
}

// Ghana keeps UTC.
pub fn today() -> Date { time.date(Clock.now()) }

pub fn bad_date(field: Literal, take why: error.Sentence) -> error.Error {
  error.with_field(error.bad_request(why, code: "bad_date"), field, logged_as: "{field}")
}
