fn dating_all(id: Int, style_ids: [Int], span: Span) -> Chronology {
  Chronology { id, spans: Map.of(style_ids, style_id => (style_id, span)) }
}

fn sites_with(styles: [List<Int>]) -> List<List<StyleCount>> {
  styles.map(ids => ids.map(style_id => StyleCount { style_id, finds: 1 }))
}

const earliest = Span { first: -20_000, last: -20_000 }
const latest = Span { first: 20_000, last: 20_000 }

expect count([dating_all(1, [1], latest)], [], 1)
  == Census { finds: 0, ignored_finds: 0, centuries: [] }

test "the centuries run between the rivals' dates, and a style that wasn't found adds none" {
  (early, late) = (dating_all(1, [1], earliest), dating_all(2, [1, 2], latest))
  centuries = count([late, early], sites_with([[1]]), 100).centuries.map(one => Int(one.century))
  expect centuries == List.filled_by(401, i => i - 200).filter(century => century != 0)
  expect count([late, early], sites_with([[2]]), 1).centuries.map(one => Int(one.century)) == [200]
}

test "the styles at issue at most sites come first, and then the lowest ids" {
  compared = [dating_all(1, [1, 2, 3, 4], earliest), dating_all(2, [1, 2, 3, 4], latest)]
  first = count(compared, sites_with([[4], [3], [2, 3], [1]]), 1).centuries[0]
  expect first.styles_at_issue.map(style => (style.style_id, style.sites))
    == [(3, 2), (1, 1), (2, 1), (4, 1)]
}
