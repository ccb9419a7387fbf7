import ./samples { Comparison, Drawn, answers, chronology, one_each_of }
import ./verdicts { verdict_of }

test "sites aren't contemporaries because one chronology's span meets another's" {
  early = chronology(1, [(1, 100, 200), (2, 300, 400)])
  late = chronology(2, [(1, 300, 400), (2, 500, 600)])
  readings = overlaps([early, late], one_each_of([1]), one_each_of([2]))
  expect answers(readings) == [:no, :no] and verdict_of(readings) == :rejected

  (just_first, just_second) = (chronology(1, [(1, 100, 200)]), chronology(2, [(2, 100, 200)]))
  expect answers(overlaps([just_first, just_second], one_each_of([1]), one_each_of([2])))
    == [:unknown, :unknown]
}

test "a chronology that leaves out a rival's style can't rule an overlap out" {
  full = chronology(1, [(1, 100, 200), (2, 300, 400), (3, 150, 350)])
  partial = chronology(2, [(1, 100, 200), (2, 300, 400)])
  readings = overlaps([full, partial], one_each_of([1, 3]), one_each_of([2]))
  expect answers(readings) == [:yes, :unknown] and verdict_of(readings) == :unopposed
}

test "a style that nobody dates is no evidence either way" {
  compared = [chronology(1, [(1, 100, 200), (2, 300, 400)])]
  expect answers(overlaps(compared, one_each_of([1, 9]), one_each_of([2, 9]))) == [:no]
  expect answers(overlaps(compared, one_each_of([9]), one_each_of([2, 9]))) == [:unknown]
  expect answers(overlaps(compared, one_each_of([1]), one_each_of([]))) == [:unknown]
}

test "it doesn't matter which of two sites is asked about" (drawn: Drawn) {
  for Comparison { compared, ours, theirs } in drawn.comparisons() {
    expect overlaps(compared, ours, theirs) == overlaps(compared, theirs, ours)
  }
}
