const two_styles = Chronology {
  id: 1,
  spans: Map.of_pairs([(1, Span { first: -50, last: 50 }), (2, Span { first: 201, last: 300 })]),
}

fn found(style_id: Int, finds: Size) -> StyleCount { StyleCount { style_id, finds } }

expect summarize(two_styles, []) == Summary { finds: 0, undated_finds: 0, centuries: [] }

test "finds are added up across sites and styles, whether or not they're dated" {
  summary = summarize(two_styles, [
    [found(1, 2), found(8, 3)],
    [],
    [found(9, 1), found(2, 1), found(1, 1), found(8, 1)],
  ])
  expect summary.finds == 9 and summary.undated_finds == 5
  expect summary.centuries.map(one => "{one.century}: {one.weight} at {one.sites}")
    == ["-1: 1.500000 at 2", "1: 1.500000 at 2", "2: 0.000000 at 0", "3: 1.000000 at 1"]
}
