// The text that people enter.

pub type Name = Text
  where 1 <= it.char_count() <= 200 and it == it.trim(),
    "must be 1 to 200 characters, with no space at either end"

// Notes often say how to get to a site, so only members are shown them.
pub type Notes = Text where it.char_count() <= 5000, "must be at most 5000 characters"
