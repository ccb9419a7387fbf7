import random
import ./samples { answers, chronology, one_each_of }
import ./years { Year }

test "a site's years in a century needn't be consecutive, and one that two styles share counts once" {
  site = date([chronology(1, [(1, 50, 110), (2, 106, 115), (3, 196, 300)])], one_each_of([1, 2, 3]))
  expect site.in_century(2, 20).readings[0].years
    == [Span { first: 101, last: 115 }, Span { first: 196, last: 200 }]
  expect site.in_century(2, 21).readings == [Reading { chronology_id: 1, answer: :no }]
}

test "the centuries at the turn of the era and at each end have 100 years" {
  site = date([chronology(1, [(1, -20_000, 20_000)])], one_each_of([1]))
  expect site.in_century(each(-200, -1, 1, 200), 100).verdict == :agreed

  brief = date([chronology(1, [(1, -1, 1)])], one_each_of([1]))
  century = each(-1, 1)
  expect brief.in_century(century, 1).verdict == :agreed
  expect brief.in_century(century, 2).verdict == :rejected
}

test "too few years are only a no from a chronology that dates all that its rivals do" {
  (full, partial) = (chronology(1, [(1, 1, 10), (2, 301, 400)]), chronology(2, [(1, 1, 10)]))
  (mixed, plain) = (one_each_of([1, 2, 9]), one_each_of([9]))
  expect answers(date([full, partial], mixed).in_century(1, 11).readings) == [:no, :unknown]
  expect answers(date([partial], mixed).in_century(1, 11).readings) == [:no]
  expect answers(date([full, partial], plain).in_century(1, 1).readings) == [:unknown, :unknown]
}

test "a style is only at issue for years that a yes gives it, and that a no doesn't" {
  yes = chronology(1, [(1, 50, 110), (2, 121, 130), (3, 141, 190), (4, 301, 400)])
  no = chronology(2, [(1, 101, 115), (2, 131, 140), (3, 201, 300), (4, 191, 200)])
  unknown = chronology(3, [(1, 1, 10)])
  presence = date([yes, no, unknown], one_each_of([1, 2, 3, 4])).in_century(2, 50)
  expect answers(presence.readings) == [:yes, :no, :unknown] and presence.styles_at_issue == [2, 3]
}

// Their spans begin and end near the edges of century 1, and some styles are undated.
fn close_rivals(seed: u64) -> List<Chronology> {
  var rng = random.new(seed)
  edges: [Year] = [-2, -1, 1, 2, 3, 50, 98, 99, 100, 101, 102]
  List.filled_by(rng.between(1, 4), id => {
    chronology(id, rng.sample([1, 2, 3], rng.between(2, 3)).map(style_id => {
      first = rng.below(edges.size - 2)
      (style_id, edges[first], edges[first + rng.below(3)])
    }))
  })
}

test "a style is at issue exactly if the site is disputed, and a yes doesn't depend on any rival" (
  seed: u64,
) {
  (compared, assemblage) = (close_rivals(seed), one_each_of([1, 2, 3]))
  for min_years in 1..=100 {
    presence = date(compared, assemblage).in_century(1, min_years)
    expect presence.styles_at_issue.is_empty() == (presence.verdict != :disputed)
    for i, reading in presence.readings {
      expect reading.years
        == date(compared[i..i + 1], assemblage).in_century(1, min_years).readings[0].years
    }
  }
}
