// Asks several chronologies whether a site was inhabited in a century, and says which of its styles
// they disagree about.
part proofs/presence

import ./dating { Chronology, StyleCount }
import ./occupation { has_year }
import ./undated
import ./verdicts { Answer, Reading, Verdict, verdict_of }
import ./years { Century, Span, Year }

// How many of a century's years it takes to put a site in that century.
pub type MinYears = Int where 1 <= it <= 100

// There's a reading for each rival, in order.
pub data Presence { verdict: Verdict, readings: List<Reading>, styles_at_issue: List<Int> }

// ## The rules

// What's asked of each site.
pub spec data Question { compared: List<Chronology>, century: Century, min_years: MinYears }

// It goes by this one chronology's dates alone.
pub spec fn says_yes(
  chronology: Chronology,
  assemblage: [StyleCount],
  century: Century,
  min_years: Int,
) -> Bool {
  during = years.years_of(century)
  range_list(during.first, during.last + 1).count(year => chronology.allows(assemblage, year))
    >= min_years
}

pub spec fn Question.answer(self, chronology: Chronology, assemblage: [StyleCount]) -> Answer {
  if says_yes(chronology, assemblage, @century, @min_years) { return :yes }
  if undated.dates_every_datable_style(chronology, @compared, assemblage) { :no } else { :unknown }
}

pub spec fn Question.verdict(self, assemblage: [StyleCount]) -> Verdict {
  some_yes = any rival in @compared { @answer(rival, assemblage) == :yes }
  some_no = any rival in @compared { @answer(rival, assemblage) == :no }
  some_unknown = any rival in @compared { @answer(rival, assemblage) == :unknown }
  if some_yes {
    return if some_no { :disputed } else if some_unknown { :unopposed } else { :agreed }
  }

  if some_no and not some_unknown { :rejected } else { :unknown }
}

pub spec fn Question.is_at_issue(self, assemblage: [StyleCount], style_id: Int) -> Bool {
  (any count in assemblage { count.style_id == style_id }) and any one in @compared {
    any other in @compared {
      @answer(one, assemblage) == :yes
        and @answer(other, assemblage) == :no
        and gives_more(one.spans.get(style_id), other.spans.get(style_id), years.years_of(@century))
    }
  }
}

// One of those years is in `ours` and isn't in `theirs`.
spec fn gives_more(ours: Span?, theirs: Span?, during: Span) -> Bool {
  any year: Year {
    during.has(year) and gives(ours, year) and not gives(theirs, year)
  }
}

spec fn gives(span: Span?, year: Int) -> Bool {
  span is some(dated) and dated.first <= year <= dated.last
}

pub spec fn Question.is_answered_by(self, assemblage: [StyleCount], found: Presence) -> Bool {
  found.verdict == @verdict(assemblage)
    and @has_readings(assemblage, found.readings)
    and are_ascending(found.styles_at_issue)
    and every id: Int {
      found.styles_at_issue.has(id) == @is_at_issue(assemblage, id)
    }
}

spec fn Question.has_readings(self, assemblage: [StyleCount], readings: [Reading]) -> Bool {
  readings.size == @compared.size and every i in 0..@compared.size {
    readings[i].answer == @answer(@compared[i], assemblage)
      and has_years_of(@compared[i], assemblage, @century, readings[i])
  }
}

// A yes has exactly the years of the century that the chronology allows, and the others have none.
spec fn has_years_of(
  chronology: Chronology,
  assemblage: [StyleCount],
  century: Century,
  reading: Reading,
) -> Bool {
  reading.chronology_id == chronology.id
    and occupation.are_apart(reading.years)
    and every year: Year {
      has_year(reading.years, year)
        == (reading.answer == :yes
          and years.years_of(century).has(year)
          and chronology.allows(assemblage, year))
    }
}

pub spec fn are_ascending(ids: [Int]) -> Bool {
  every i in 0..ids.size {
    every j in i + 1..ids.size { ids[i] < ids[j] }
  }
}

// ## Working them out

// What the rivals make of one site, whichever century is asked about.
pub type SiteDatings {
  pub readonly compared: ProofOnly<List<Chronology>>,
  pub readonly assemblage: ProofOnly<List<StyleCount>>,
  style_ids: List<Int>,
  datings: List<Dating>,
}
  claim are_ascending(@style_ids)
  claim every id: Int {
    @style_ids.has(id)
      == ((any count in @assemblage { count.style_id == id })
        and any rival in @compared { rival.spans.has(id) })
  }

  claim @datings.size == @compared.size and every i in 0..@datings.size {
    @datings[i].is_by(@compared[i], @assemblage, @style_ids)
      and @datings[i].can_rule_out
        == undated.dates_every_datable_style(@compared[i], @compared, @assemblage)
  }

// `spans` has one for each of the site's `style_ids`.
data Dating { chronology_id: Int, spans: List<Span?>, periods: List<Span>, can_rule_out: Bool }

spec fn Dating.is_by(
  self,
  chronology: Chronology,
  assemblage: [StyleCount],
  style_ids: [Int],
) -> Bool {
  @chronology_id == chronology.id
    and @spans.size == style_ids.size
    and (every at in 0..style_ids.size { @spans[at] == chronology.spans.get(style_ids[at]) })
    and occupation.are_apart(@periods)
    and every year: Year {
      has_year(@periods, year) == chronology.allows(assemblage, year)
    }
}

pub fn date(compared: [Chronology], assemblage: [StyleCount]) -> SiteDatings {
  claim identical(result.compared, compared) and result.assemblage == assemblage

  style_ids = ascending(undated.datable(compared, assemblage))
  datings = compared.map(chronology => date_under(chronology, assemblage, style_ids))
  prove every i in 0..compared.size {
    datings[i].can_rule_out == undated.dates_every_datable_style(compared[i], compared, assemblage)
  } by {
    datable_styles_are_enough(compared, i, assemblage, style_ids)
  }

  SiteDatings {
    compared: proof_only(compared),
    assemblage: proof_only(assemblage),
    style_ids,
    datings,
  }
}

fn ascending(take ids: List<Int>) -> List<Int> {
  claim are_ascending(result)
  claim every id: Int { result.has(id) == (old ids).has(id) }

  ids.sort()
  ids.dedup()
  ids
}

fn date_under(chronology: Chronology, assemblage: [StyleCount], style_ids: [Int]) -> Dating {
  claim result.is_by(chronology, assemblage, style_ids)
  claim result.can_rule_out
    == (style_ids.size > 0 and every id in style_ids { chronology.spans.has(id) })

  Dating {
    chronology_id: chronology.id,
    spans: style_ids.map(id => chronology.spans.get(id)),
    periods: chronology.periods_of(assemblage),
    can_rule_out: undated.can_rule_out(chronology, style_ids),
  }
}

pub fn SiteDatings.in_century(self, century: Century, min_years: MinYears) -> Presence {
  spec question = Question { compared: @compared, century, min_years }
  claim question.is_answered_by(@assemblage, result)

  // No dispute is hidden, and none is made up.
  claim result.styles_at_issue.is_empty() == (result.verdict != :disputed)

  during = years.years_of(century)
  readings = @datings.map(dating => dating.reading(during, min_years))
  prove question.has_readings(@assemblage, readings) by {
    prove every i in 0..readings.size {
      readings[i].answer == question.answer(@compared[i], @assemblage)
    } by {
      count_same(
        range_list(during.first, during.last + 1),
        year => has_year(@datings[i].periods, year),
        year => @compared[i].allows(@assemblage, year),
      )
    }
  }

  verdict = verdict_of(readings)
  prove verdict == question.verdict(@assemblage)
  styles_at_issue = if verdict == :disputed { @styles_at_issue(readings, during) } else { [] }
  proof disputes_have_a_style_at_issue(question, @assemblage)
  prove every id: Int {
    styles_at_issue.has(id) == question.is_at_issue(@assemblage, id)
  } by {
    issues_match(self, question, readings, id)
  }

  Presence { verdict, readings, styles_at_issue }
}

fn Dating.reading(self, during: Span, min_years: MinYears) -> Reading {
  proved require occupation.are_apart(@periods)
  proved require during.first > 0 or during.last < 0
  claim result.chronology_id == @chronology_id and occupation.are_apart(result.years)
  claim (result.answer == :yes) == (years_among(@periods, during.first, during.last) >= min_years)
  claim result.answer == :yes or (result.answer == :no) == @can_rule_out
  claim every year: Year {
    has_year(result.years, year)
      == (result.answer == :yes and during.has(year) and has_year(@periods, year))
  }

  within = occupation.parts_within(@periods, during)
  proof lengths_count_years(@periods, during, within)
  if within.sum(span => span.length()) >= min_years {
    return Reading { chronology_id: @chronology_id, answer: :yes, years: within }
  }

  Reading { chronology_id: @chronology_id, answer: if @can_rule_out { :no } else { :unknown } }
}

fn SiteDatings.styles_at_issue(self, readings: [Reading], during: Span) -> List<Int> {
  proved require readings.size == @datings.size
  claim are_ascending(result)
  claim every id: Int {
    result.has(id) == any at in 0..@style_ids.size {
      @style_ids[at] == id and splits(@datings, readings, at, during)
    }
  }

  var at_issue = List<Int>()
  for at, id in @style_ids {
    invariant are_ascending(at_issue)
    invariant every one: Int {
      at_issue.has(one) == any done in 0..at {
        @style_ids[done] == one and splits(@datings, readings, done, during)
      }
    }

    if is_at_issue(@datings, readings, at, during) { at_issue.push(id) }
  }

  at_issue
}

// A rival that says yes gives the style at `at` one of those years, which one that says no doesn't.
fn is_at_issue(datings: [Dating], readings: [Reading], at: Int, during: Span) -> Bool {
  proved require readings.size == datings.size
  proved require every dating in datings { 0 <= at < dating.spans.size }
  claim result == splits(datings, readings, at, during)

  for i, dating in datings {
    if readings[i].answer != :yes { continue }
    given = dating.spans[at]?.overlap(during) else continue
    for j, other in datings {
      if readings[j].answer == :no and not includes(other.spans[at], given) { return true }
    }
  }

  false
}

fn includes(span: Span?, part: Span) -> Bool {
  span is some(whole) and whole.first <= part.first and part.last <= whole.last
}
