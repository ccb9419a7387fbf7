import ./samples { one_each_of }

fn dating_all(id: Int, style_ids: [Int], span: Span) -> Chronology {
  Chronology { id, spans: Map.of(style_ids, style_id => (style_id, span)) }
}

const earliest = Span { first: -20_000, last: -20_000 }
const latest = Span { first: 20_000, last: 20_000 }

expect count([dating_all(1, [1], latest)], [], 1)
  == Census { finds: 0, ignored_finds: 0, centuries: [] }

test "the centuries run between the rivals' dates, and a style that wasn't found adds none" {
  (early, late) = (dating_all(1, [1], earliest), dating_all(2, [1, 2], latest))
  centuries = count([late, early], [one_each_of([1])], 100).centuries.map(one => Int(one.century))
  expect centuries == List.filled_by(401, i => i - 200).filter(century => century != 0)
  expect count([late, early], [one_each_of([2])], 1).centuries.map(one => Int(one.century)) == [200]
}

test "the styles at issue at most sites come first, and then the lowest ids" {
  compared = [dating_all(1, [1, 2, 3, 4], earliest), dating_all(2, [1, 2, 3, 4], latest)]
  sites = [one_each_of([4]), one_each_of([3]), one_each_of([2, 3]), one_each_of([1])]
  first = count(compared, sites, 1).centuries[0]
  expect first.styles_at_issue.map(style => (style.style_id, style.sites))
    == [(3, 2), (1, 1), (2, 1), (4, 1)]
}
