import random
import ./years { Year }

// Each style is its id, its first year and its last.
fn chronology(id: Int, styles: [(Int, Year, Year)]) -> Chronology {
  Chronology {
    id,
    spans: Map.of(styles, ((style_id, first, last)) => (style_id, Span { first, last })),
  }
}

fn site_with(style_ids: [Int], compared: [Chronology]) -> DatedSite {
  date(compared, style_ids.map(style_id => StyleCount { style_id, finds: 1 }))
}

fn Presence.answers(self) -> List<Answer> { @readings.map(reading => reading.answer) }

test "a site's years in a century needn't be consecutive, and one that two styles share counts once" {
  site = site_with([1, 2, 3], [chronology(1, [(1, 50, 110), (2, 106, 115), (3, 196, 300)])])
  expect site.in_century(2, 20).readings[0].years
    == [Span { first: 101, last: 115 }, Span { first: 196, last: 200 }]
  expect site.in_century(2, 21).readings == [Reading { chronology_id: 1, answer: :no }]
}

test "the centuries at the turn of the era and at each end have 100 years" {
  site = site_with([1], [chronology(1, [(1, -20_000, 20_000)])])
  expect site.in_century(each(-200, -1, 1, 200), 100).verdict == :agreed

  brief = site_with([1], [chronology(1, [(1, -1, 1)])])
  century = each(-1, 1)
  expect brief.in_century(century, 1).verdict == :agreed
  expect brief.in_century(century, 2).verdict == :rejected
}

test "too few years are only a no from a chronology that dates all that its rivals do" {
  (full, partial) = (chronology(1, [(1, 1, 10), (2, 301, 400)]), chronology(2, [(1, 1, 10)]))
  expect site_with([1, 2, 9], [full, partial]).in_century(1, 11).answers() == [:no, :unknown]
  expect site_with([1, 2, 9], [partial]).in_century(1, 11).answers() == [:no]
  expect site_with([9], [full, partial]).in_century(1, 1).answers() == [:unknown, :unknown]
}

test "a style is only at issue for years that a yes gives it, and that a no doesn't" {
  yes = chronology(1, [(1, 50, 110), (2, 121, 130), (3, 141, 190), (4, 301, 400)])
  no = chronology(2, [(1, 101, 115), (2, 131, 140), (3, 201, 300), (4, 191, 200)])
  unknown = chronology(3, [(1, 1, 10)])
  presence = site_with([1, 2, 3, 4], [yes, no, unknown]).in_century(2, 50)
  expect presence.answers() == [:yes, :no, :unknown] and presence.styles_at_issue == [2, 3]
}

// Their spans begin and end near the edges of century 1, and some styles are undated.
fn close_rivals(seed: u64) -> List<Chronology> {
  var rng = random.new(seed)
  edges: [Year] = [-2, -1, 1, 2, 3, 50, 98, 99, 100, 101, 102]
  List.filled_by(rng.between(1, 4), id => {
    chronology(id, rng.sample([1, 2, 3], rng.between(2, 3)).map(style_id => {
      first = rng.below(edges.size - 2)
      (style_id, edges[first], edges[first + rng.below(3)])
    }))
  })
}

test "a style is at issue exactly if the site is disputed, and a yes doesn't depend on any rival" (
  seed: u64,
) {
  compared = close_rivals(seed)
  for min_years in 1..=100 {
    presence = site_with([1, 2, 3], compared).in_century(1, min_years)
    expect presence.styles_at_issue.is_empty() == (presence.verdict != :disputed)
    for i, reading in presence.readings {
      expect reading.years
        == site_with([1, 2, 3], compared[i..i + 1]).in_century(1, min_years).readings[0].years
    }
  }
}
