// The kinds of value that requests have in common. Each is checked as it's read.
import server/owned

pub type Name = Text
  where not it.is_blank() and it.char_count() <= 100, "must have 1 to 100 characters"

// A serial number, a batch's code or a box's label. Each has one spelling, so that a meter can't be
// counted twice as "ab1" and "AB1".
pub type Code = Text where is_code(it), "must be 1 to 64 capital letters, digits, - or _"

fn is_code(text: Str) -> Bool {
  1 <= text.size <= 64 and text.bytes.all(byte => byte is 'A'..='Z' | '0'..='9' | '-' | '_')
}

// A list's `after` and `limit`, from the query string.
pub type Paging = owned.Wanted<200>
