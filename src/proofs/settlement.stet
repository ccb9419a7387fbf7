// Lemmas for the claims about the valley's summary.
part of settlement

// The only change is that the count at `at`, which is of the same style, has gained these finds.
spec fn is_added_at(before: [StyleCount], after: [StyleCount], at: Int, count: StyleCount) -> Bool {
  0 <= at < before.size
    and after.size == before.size
    and after == before.with_item_at(at, after[at])
    and before[at].style_id == count.style_id
    and after[at].style_id == count.style_id
    and after[at].finds == before[at].finds + count.finds
}

// It makes no difference whether a count is listed apart or added to another of its style.
proof fn one_more_count(
  before: [StyleCount],
  after: [StyleCount],
  done: [StyleCount],
  count: StyleCount,
) {
  require weigh_alike(before, done)
  require after == before + [count]
    or any at in 0..before.size { is_added_at(before, after, at, count) }
  claim weigh_alike(after, done + [count])
}

// A site's periods touch a span exactly if one of its styles does.
proof fn same_years_reach_alike(
  chronology: Chronology,
  assemblage: [StyleCount],
  periods: [Span],
  during: Span,
) {
  require every year: Year {
    occupation.has_year(periods, year) == chronology.allows(assemblage, year)
  }

  claim (any period in periods { period.first <= during.last and during.first <= period.last })
    == chronology.reaches(assemblage, during.first, during.last)
}
