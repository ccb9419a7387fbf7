// When a site may have been inhabited, given the spans of the styles that were found there.
import ./years { Span, Year }

pub spec fn has_year(spans: [Span], year: Int) -> Bool {
  any span in spans { span.first <= year <= span.last }
}

// They're in order, with at least one year between each and the next.
pub spec fn are_apart(periods: [Span]) -> Bool {
  every i in 0..periods.size {
    every j in i + 1..periods.size {
      periods[j].first - periods[i].last > if periods[i].last == -1 { 2 } else { 1 }
    }
  }
}

// Joins the spans that overlap or follow each other directly.
pub fn periods(spans: [Span]) -> List<Span> {
  claim every year: Year { has_year(result, year) == has_year(spans, year) }
  claim are_apart(result)

  sorted = spans.sorted_by(span => span.first)
  var joined = List<Span>()
  for at, span in sorted {
    invariant every year: Year { has_year(joined, year) == has_year(sorted[..at], year) }
    invariant every period in joined {
      every rest in sorted[at..] { period.first <= rest.first }
    }

    if joined.last() is some(latest)
        and years.position_of(span.first) <= years.position_of(latest.last) + 1 {
      joined[joined.size - 1] = Span { first: latest.first, last: max(latest.last, span.last) }
    } else {
      joined.push(span)
    }
  }

  joined
}

// The apparent abandonments: the years that are in no span, after one span and before another.
pub fn gaps(spans: [Span]) -> List<Span> {
  claim every year: Year {
    has_year(result, year)
      == (not has_year(spans, year)
        and (any span in spans { span.last < year })
        and (any span in spans { span.first > year }))
  }

  claim are_apart(result)

  joined = periods(spans)
  if joined.is_empty() { return [] }
  prove has_year(spans, joined[0].first) and has_year(spans, joined[joined.size - 1].last)

  var between = List<Span>()
  for at in 1..joined.size {
    invariant every year: Year {
      has_year(between, year)
        == (joined[0].first <= year <= joined[at - 1].last and not has_year(joined, year))
    }

    between.push(Span {
      first: years.year_after(joined[at - 1].last),
      last: years.year_before(joined[at].first),
    })
  }

  between
}

// The gaps that come after one of the `counted` spans and before another.
pub fn gaps_among(spans: [Span], counted: [Span]) -> List<Span> {
  proved require every span in counted { spans.has(span) }
  claim every year: Year {
    has_year(result, year)
      == (not has_year(spans, year)
        and (any span in counted { span.last < year })
        and (any span in counted { span.first > year }))
  }

  claim are_apart(result)

  first_end = counted.map(span => span.last).min() else return []
  last_start = counted.map(span => span.first).max() else return []

  // So each gap is wholly on one side of both.
  prove has_year(spans, first_end) and has_year(spans, last_start)

  gaps(spans).filter(gap => first_end < gap.first and gap.last < last_start)
}

// The years that are in both lists, such as those in which two sites may both have been inhabited.
pub fn shared_periods(ours: [Span], theirs: [Span]) -> List<Span> {
  claim every year: Year {
    has_year(result, year) == (has_year(ours, year) and has_year(theirs, year))
  }

  claim are_apart(result)

  (our_periods, their_periods) = (periods(ours), periods(theirs))
  var shared = List<Span>()
  for at, our in our_periods {
    invariant every year: Year {
      has_year(shared, year)
        == (has_year(our_periods[..at], year) and has_year(their_periods, year))
    }

    invariant every period in shared { at > 0 and period.last <= our_periods[at - 1].last }

    shared.append(parts_within(their_periods, our))
  }

  shared
}

pub fn has_every_year(periods: [Span], during: Span) -> Bool {
  proved require are_apart(periods)
  claim result == every year: Year {
    if during.has(year) { has_year(periods, year) }
  }

  // If the period that has its first year ends too soon, the year after that is in none of them.
  prove during.has(during.first)
  prove every period in periods {
    if period.first <= during.first <= period.last < during.last {
      during.has(years.year_after(period.last))
        and not has_year(periods, years.year_after(period.last))
    }
  }

  periods.any(period => period.first <= during.first and during.last <= period.last)
}

pub fn parts_within(periods: [Span], during: Span) -> List<Span> {
  proved require are_apart(periods)
  claim every year: Year {
    has_year(result, year) == (has_year(periods, year) and during.has(year))
  }

  claim every span in result { during.first <= span.first and span.last <= during.last }
  claim are_apart(result)

  periods.filter_map(period => during.overlap(period))
}
