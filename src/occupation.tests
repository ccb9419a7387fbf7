fn span(first: Year, last: Year) -> Span { Span { first, last } }

expect periods([]).is_empty() and gaps([]).is_empty()

test "spans are joined in any order, even if one is inside another" {
  spans = [span(700, 900), span(100, 500), span(200, 300), span(450, 600)]
  expect periods(spans) == [span(100, 600), span(700, 900)]
  expect gaps(spans) == [span(601, 699)]
}

test "year zero isn't a gap" {
  expect periods([span(-100, -1), span(1, 100)]) == [span(-100, 100)]
  expect gaps([span(-100, -1), span(1, 100)]).is_empty()
  expect gaps([span(-100, -1), span(2, 100)]) == [span(1, 1)]
  expect gaps([span(-100, -2), span(1, 100)]) == [span(-1, -1)]
}

test "a site that's only inhabited during another's gap shares no period with it" {
  twice = [span(100, 200), span(500, 600)]
  expect shared_periods(twice, [span(201, 499)]).is_empty()
  expect shared_periods(twice, [span(200, 550)]) == [span(200, 200), span(500, 550)]
}

// These are close together, so that spans often touch.
type NearYear = Int where -12 <= it <= 12 and it != 0

fn spans_of(pairs: [(NearYear, NearYear)]) -> List<Span> {
  pairs.map(((a, b)) => span(min(a, b), max(a, b)))
}

// Finds each run of years that pass a test, by trying them one by one.
fn runs(is_in: fn(Year) -> Bool) -> List<Span> {
  var found = List<Span>(), was_in = false
  for year in -12..=12 {
    if year == 0 { continue }
    is_now_in = is_in(year)
    if is_now_in and was_in { found[found.size - 1].last = year }
    if is_now_in and not was_in { found.push(span(year, year)) }
    was_in = is_now_in
  }

  found
}

test "periods, gaps and shared periods match a walk through the years" (
  our_pairs: List<(NearYear, NearYear)>,
  their_pairs: List<(NearYear, NearYear)>,
) {
  (ours, theirs) = (spans_of(our_pairs), spans_of(their_pairs))
  expect periods(ours) == runs(year => ours.any(our => our.has(year)))
  expect gaps(ours) == runs(year => {
    not ours.any(our => our.has(year))
      and ours.any(our => our.last < year)
      and ours.any(our => our.first > year)
  })

  expect shared_periods(ours, theirs)
    == runs(year => ours.any(our => our.has(year)) and theirs.any(their => their.has(year)))
}
