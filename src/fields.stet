// The kinds of value that requests have in common. Each is checked as it's read.

pub type Name = Text
  where not it.is_blank() and it.char_count() <= 100, "must have 1 to 100 characters"
