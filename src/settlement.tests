import ./samples { chronology, finds_of }

const two_styles = chronology(1, [(1, -50, 50), (2, 201, 300)])

expect summarize(two_styles, []) == Summary { finds: 0, undated_finds: 0, centuries: [] }

test "finds are added up across sites and styles, whether or not they're dated" {
  summary = summarize(two_styles, [
    finds_of([(1, 2), (8, 3)]),
    [],
    finds_of([(9, 1), (2, 1), (1, 1), (8, 1)]),
  ])
  expect summary.finds == 9 and summary.undated_finds == 5
  expect summary.centuries.map(one => "{one.century}: {one.weight} at {one.sites}")
    == ["-1: 1.500000 at 2", "1: 1.500000 at 2", "2: 0.000000 at 0", "3: 1.000000 at 1"]
}
