import ./samples { chronology, one_each_of, whole }

test "a rival's style splits another's gap, and the years after its last style aren't a gap" {
  wide = chronology(1, [(1, -20_000, -101), (2, 901, 20_000)])
  split = chronology(2, [(1, -300, -201), (3, -1, -1), (2, 501, 600)])
  expect empty_under_all(each([wide, split], [split, wide]), whole(one_each_of([1, 2, 3])))
    == [Span { first: -100, last: -2 }, Span { first: 1, last: 500 }]
}
