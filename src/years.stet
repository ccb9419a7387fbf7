// Years, centuries and spans of years. As historians count them, -1 is 1 BCE, 1 is 1 CE, and there
// is no zero. So other modules don't add or subtract years. They work in positions, which have no
// hole: 1 BCE is at -1, and 1 CE is at 0.
import json { Json }
import sql { Row }

// The oldest pottery that's known anywhere is about 20,000 years old.
pub type Year = Int
  where -20_000 <= it <= 20_000 and it != 0,
    "must be from -20000 (BCE) to 20000 (CE), and there is no year 0"

// Century 1 is the years 1 to 100, and century -1 is the years -100 to -1.
pub type Century = Int where -200 <= it <= 200 and it != 0

pub type Position = Int where -20_000 <= it < 20_000
pub type CenturyPosition = Int where -200 <= it < 200

// Both of its years are part of it.
pub data Span { first: Year, last: Year } where first <= last, "can't end before it begins"
pub Span is Json

pub Span is Row {
  first as "first_year"
  last as "last_year"
}

pub fn position_of(year: Year) -> Position {
  if year > 0 { year - 1 } else { year }
}

pub fn year_at(position: Position) -> Year {
  if position >= 0 { position + 1 } else { position }
}

// The number of the next year, or of the next century.
pub spec fn after(number: Int) -> Int {
  if number == -1 { 1 } else { number + 1 }
}

pub fn year_after(year: Year) -> Year {
  require year < 20_000
  claim result == if year == -1 { 1 } else { year + 1 }

  year_at(position_of(year) + 1)
}

pub fn year_before(year: Year) -> Year {
  require year > -20_000
  claim result == if year == 1 { -1 } else { year - 1 }

  year_at(position_of(year) - 1)
}

// The position of the century that a year is in.
pub fn century_position_of(year: Year) -> CenturyPosition { position_of(year).floor_div(100) }

// There's no century zero either, so century -1 is at -1, and century 1 is at 0.
pub fn position_of_century(century: Century) -> CenturyPosition {
  claim century_at(result) == century

  if century > 0 { century - 1 } else { century }
}

pub fn century_at(position: CenturyPosition) -> Century {
  if position >= 0 { position + 1 } else { position }
}

pub fn years_of(century: Century) -> Span {
  claim result.length() == 100
  claim every year: Year {
    result.has(year) == (century == year.sign() * year.abs().ceil_div(100))
  }

  if century > 0 {
    Span { first: century * 100 - 99, last: century * 100 }
  } else {
    Span { first: century * 100, last: century * 100 + 99 }
  }
}

pub proof fn each_year_is_in_one_century(year: Year, century: Century) {
  claim years_of(century).has(year) == (century == century_at(century_position_of(year)))
}

pub fn Span.has(self, year: Year) -> Bool { @first <= year <= @last }

pub fn Span.length(self) -> Int {
  claim result == @last - @first + if @first < 0 < @last { 0 } else { 1 }
  claim result >= 1

  position_of(@last) - position_of(@first) + 1
}

// Returns the years that are in both spans.
pub fn Span.overlap(self, other: Span) -> Span? {
  claim every year: Year {
    (result is some(both) and both.has(year)) == (@has(year) and other.has(year))
  }

  (first, last) = (max(@first, other.first), min(@last, other.last))
  if first <= last { Span { first, last } } else { none }
}
