import ./years { Year }

fn lot(first: Year, last: Year, finds: Size = 1) -> Lot {
  Lot { span: Span { first, last }, finds }
}

fn shown(lots: [Lot]) -> Text {
  spread(lots).map(share => "{share.century}: {share.weight}").join(", ")
}

expect shown([]) == ""
expect shown([lot(100, 100)]) == "1: 1.000000"
expect shown([lot(100, 101)]) == "1: 0.500000, 2: 0.500000"
expect shown([lot(-25, 75)]) == "-1: 0.250000, 1: 0.750000"
expect shown([lot(1, 300)]) == "1: 0.333333, 2: 0.333333, 3: 0.333334"

test "lots add up in any order, and a century between them has no weight" {
  expect shown([lot(301, 400, 2), lot(-100, 100, 3), lot(51, 100)])
    == "-1: 1.500000, 1: 2.500000, 2: 0.000000, 3: 0.000000, 4: 2.000000"
}

test "the longest span gives each century the same weight" {
  shares = spread([lot(-20_000, 20_000)])
  expect shares.size == 400 and shares.all(share => share.weight == 0.0025)
}

test "a find's shares match a count of its years, one by one" (span: Span) {
  var counts = Map<Int, Int>()
  for year in span.first..=span.last {
    if year != 0 { counts.increment(year.sign() * year.abs().ceil_div(100)) }
  }

  shares = spread([Lot { span, finds: 1 }])
  expect shares.sum(share => share.weight) == 1
  expect shares.size == counts.size

  all_years = counts.values().sum()
  for share in shares {
    in_century = counts.get(share.century) else panic("the span has no year in that century")
    expect (share.weight.units * all_years - in_century * 1_000_000).abs() < all_years
  }
}
