// Lemmas for the claims about a site in a century.
part of presence

proof fn datable_styles_are_enough(
  compared: [Chronology],
  i: Int,
  assemblage: [StyleCount],
  style_ids: [Int],
) {
  require 0 <= i < compared.size
  require every id: Int {
    style_ids.has(id)
      == ((any count in assemblage { count.style_id == id })
        and any rival in compared { rival.spans.has(id) })
  }

  claim undated.dates_every_datable_style(compared[i], compared, assemblage)
    == (style_ids.size > 0 and every id in style_ids { compared[i].spans.has(id) })
}

// ## Counting years

spec fn years_among(spans: [Span], first: Int, last: Int) -> Int {
  range_list(first, last + 1).count(year => has_year(spans, year))
}

spec fn shared_years(span: Span, first: Int, last: Int) -> Int {
  max(min(span.last, last) - max(span.first, first) + 1, 0)
}

// A span that comes after all of the others adds just its own years.
proof fn one_more_span(spans: [Span], span: Span, first: Int, last: Int) {
  require every earlier in spans { earlier.last < span.first }
  decreases last - first + 1
  claim years_among(spans + [span], first, last)
    == years_among(spans, first, last) + shared_years(span, first, last)

  if first <= last { one_more_span(spans, span, first, last - 1) }
}

proof fn no_year_is_counted_twice(spans: [Span], during: Span) {
  require occupation.are_apart(spans), during.first > 0 or during.last < 0
  require every span in spans { during.first <= span.first and span.last <= during.last }
  decreases spans.size
  claim spans.sum(span => span.length()) == years_among(spans, during.first, during.last)

  if spans.last() is some(latest) {
    earlier = spans[..spans.size - 1]
    no_year_is_counted_twice(earlier, during)
    one_more_span(earlier, latest, during.first, during.last)
  }
}

proof fn lengths_count_years(periods: [Span], during: Span, within: [Span]) {
  require occupation.are_apart(within), during.first > 0 or during.last < 0
  require every span in within { during.first <= span.first and span.last <= during.last }
  require every year: Year {
    has_year(within, year) == (has_year(periods, year) and during.has(year))
  }

  claim within.sum(span => span.length()) == years_among(periods, during.first, during.last)

  no_year_is_counted_twice(within, during)
}

// ## Styles at issue

// What `gives_more` says of years, said of the spans' ends.
spec fn sticks_out(ours: Span?, theirs: Span?, during: Span) -> Bool {
  ours is some(our)
    and our.first <= during.last
    and during.first <= our.last
    and not (gives(theirs, max(our.first, during.first))
      and gives(theirs, min(our.last, during.last)))
}

proof fn ends_are_enough(ours: Span?, theirs: Span?, during: Span) {
  claim gives_more(ours, theirs, during) == sticks_out(ours, theirs, during)
}

spec fn splits(datings: [Dating], readings: [Reading], at: Int, during: Span) -> Bool {
  any i in 0..datings.size {
    any j in 0..datings.size {
      readings[i].answer == :yes
        and readings[j].answer == :no
        and sticks_out(datings[i].spans[at], datings[j].spans[at], during)
    }
  }
}

proof fn issues_match(site: SiteDatings, question: Question, readings: [Reading], id: Int) {
  require identical(question.compared, site.compared)
  require question.has_readings(site.assemblage, readings)

  spec during = years.years_of(question.century)
  claim question.is_at_issue(site.assemblage, id) == any at in 0..site.style_ids.size {
    site.style_ids[at] == id and splits(site.datings, readings, at, during)
  }

  prove every one in question.compared {
    every other in question.compared {
      gives_more(one.spans.get(id), other.spans.get(id), during)
        == sticks_out(one.spans.get(id), other.spans.get(id), during)
    }
  } by {
    ends_are_enough(one.spans.get(id), other.spans.get(id), during)
  }

  prove if question.is_at_issue(site.assemblage, id) { site.style_ids.has(id) }
  prove every at in 0..site.style_ids.size {
    if site.style_ids[at] == id {
      splits(site.datings, readings, at, during) == question.is_at_issue(site.assemblage, id)
    }
  } by {
    prove site.style_ids.has(site.style_ids[at])
  }
}

// If one chronology allows more of these years than another, it has one that the other lacks.
proof fn more_years_has_another(
  one: Chronology,
  other: Chronology,
  assemblage: [StyleCount],
  listed: [Int],
) {
  claim listed.count(year => one.allows(assemblage, year))
      <= listed.count(year => other.allows(assemblage, year))
    or any year in listed {
      one.allows(assemblage, year) and not other.allows(assemblage, year)
    }
}

proof fn disputes_have_a_style_at_issue(question: Question, assemblage: [StyleCount]) {
  claim (question.verdict(assemblage) == :disputed)
    == any count in assemblage { question.is_at_issue(assemblage, count.style_id) }

  during = years.years_of(question.century)
  prove every one in question.compared {
    every other in question.compared {
      if question.answer(one, assemblage) == :yes and question.answer(other, assemblage) == :no {
        any count in assemblage {
          gives_more(one.spans.get(count.style_id), other.spans.get(count.style_id), during)
        }
      }
    }
  } by {
    more_years_has_another(one, other, assemblage, range_list(during.first, during.last + 1))
  }
}
