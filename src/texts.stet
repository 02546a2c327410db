// The kinds of text that callers send, and their sizes.

pub type Name = Text
  where not it.is_blank() and it.char_count() <= 200, "must have 1 to 200 characters"

pub type Address = Text
  where not it.is_blank() and it.char_count() <= 500, "must have 1 to 500 characters"

// A supplier's own identifier for a hotel or a room. It's compared exactly as it's spelled.
pub type Code = Text
  where not it.is_blank() and it.char_count() <= 100, "must have 1 to 100 characters"

pub type Prose = Text where it.char_count() <= 4000, "must have at most 4000 characters"

pub type Currency = Text
  where it.size == 3 and it.bytes.all(letter => letter is 'A'..='Z'),
    "must be three capital letters"
