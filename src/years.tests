fn century_of(year: Year) -> Century { century_at(century_position_of(year)) }

expect year_after(-1) == 1 and year_before(1) == -1
expect Span { first: -1, last: 1 }.length() == 2
expect Span { first: -100, last: 100 }.length() == 200
expect Span { first: 7, last: 7 }.length() == 1

test "a century's round year is the one that's farthest from the era's start" {
  expect century_of(1) == 1 and century_of(100) == 1 and century_of(101) == 2
  expect century_of(-1) == -1 and century_of(-100) == -1 and century_of(-101) == -2
  expect century_of(20_000) == 200 and century_of(-20_000) == -200
  expect years_of(6) == Span { first: 501, last: 600 }
  expect years_of(-2) == Span { first: -200, last: -101 }
}

test "spans overlap in a shared year, and not if one follows the other" {
  early = Span { first: -50, last: -1 }
  expect early.overlap(Span { first: -1, last: 30 }) == Span { first: -1, last: -1 }
  expect early.overlap(Span { first: 1, last: 30 }) is none
}

test "a span isn't read if it names year zero, runs backward or is out of range" {
  text = each(
    `{"first":0,"last":10}`,
    `{"first":-10,"last":0}`,
    `{"first":10,"last":9}`,
    `{"first":-20001,"last":9}`,
  )
  expect json.try_decode<Span>(text) is none
}
