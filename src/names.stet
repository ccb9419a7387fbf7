// The text that people enter.

pub type Name = Text
  where 1 <= it.char_count() <= 200 and it == it.trim(),
    "must be 1 to 200 characters, with no space at either end"
