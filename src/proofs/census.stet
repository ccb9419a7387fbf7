// Lemmas for the claims about the valley's counts.
part of census

spec fn is_added(before: Tally, site: Presence, after: Tally) -> Bool {
  after.century == before.century
    and after.verdicts.agreed == before.verdicts.agreed + Int(site.verdict == :agreed)
    and after.verdicts.disputed == before.verdicts.disputed + Int(site.verdict == :disputed)
    and after.verdicts.unopposed == before.verdicts.unopposed + Int(site.verdict == :unopposed)
    and after.verdicts.rejected == before.verdicts.rejected + Int(site.verdict == :rejected)
    and after.verdicts.unknown == before.verdicts.unknown + Int(site.verdict == :unknown)
    and after.yeses.size == before.yeses.size == site.readings.size
    and (every i in 0..after.yeses.size {
      after.yeses[i] == before.yeses[i] + Int(site.readings[i].answer == :yes)
    })
    and every id: Int {
      after.sites_by_style.has(id)
          == (before.sites_by_style.has(id) or site.styles_at_issue.has(id))
        and (after.sites_by_style.get(id) else 0)
          == (before.sites_by_style.get(id) else 0) + Int(site.styles_at_issue.has(id))
    }
}

proof fn one_more_site(
  question: Question,
  sites: [List<StyleCount>],
  at: Int,
  found: Presence,
  before: Tally,
  after: Tally,
) {
  require 0 <= at < sites.size
  require before.is_of(question, sites[..at])
  require question.is_answered_by(sites[at], found), is_added(before, found, after)
  claim after.is_of(question, sites[..at + 1])
}

spec fn lists_all(styles: [StyleAtIssue], sites_by_style: Map<Int, Int>) -> Bool {
  (every style in styles { sites_by_style.get(style.style_id) == style.sites })
    and every id, _ in sites_by_style {
      any style in styles { style.style_id == id }
    }
}

spec fn is_finished(tally: Tally, compared: [Chronology], counted: CountedCentury) -> Bool {
  counted.century == tally.century
    and counted.years == years.years_of(tally.century)
    and counted.verdicts == tally.verdicts
    and counted.readings.size == compared.size == tally.yeses.size
    and (every i in 0..compared.size {
      counted.readings[i].chronology_id == compared[i].id
        and counted.readings[i].sites == tally.yeses[i]
    })
    and are_ranked(counted.styles_at_issue)
    and lists_all(counted.styles_at_issue, tally.sites_by_style)
}

proof fn finishing_keeps_counts(
  question: Question,
  sites: [List<StyleCount>],
  tally: Tally,
  counted: CountedCentury,
) {
  require tally.is_of(question, sites), is_finished(tally, question.compared, counted)
  claim counted.is_count_of(question, sites)
}

proof fn each_site_has_one_verdict(question: Question, sites: [List<StyleCount>]) {
  claim sites.size
    == sites_with(question, sites, :agreed)
      + sites_with(question, sites, :disputed)
      + sites_with(question, sites, :unopposed)
      + sites_with(question, sites, :rejected)
      + sites_with(question, sites, :unknown)
}

proof fn one_year_is_any_year(chronology: Chronology, sites: [List<StyleCount>], century: Century) {
  claim yeses_from(chronology, sites, century, 1) == settlement.sites_in(chronology, sites, century)

  during = years.years_of(century)
  prove every site in sites {
    presence.says_yes(chronology, site, century, 1)
      == chronology.reaches(site, during.first, during.last)
  } by {
    one_year_reaches(chronology, site, century)
  }
}

proof fn one_year_reaches(chronology: Chronology, site: [StyleCount], century: Century) {
  spec during = years.years_of(century)
  claim presence.says_yes(chronology, site, century, 1)
    == chronology.reaches(site, during.first, during.last)

  listed = range_list(during.first, during.last + 1)
  prove every count in site {
    if chronology.spans.get(count.style_id) is some(span)
        and span.first <= during.last
        and during.first <= span.last {
      chronology.allows(site, listed[max(span.first, during.first) - during.first])
    }
  }
}

spec fn is_among(spans: [Span], century: Century) -> Bool {
  during = years.years_of(century)
  (any span in spans { span.first <= during.last })
    and any span in spans { during.first <= span.last }
}

proof fn same_years_have_one_extent(
  compared: [Chronology],
  assemblage: [StyleCount],
  spans: [Span],
  century: Century,
) {
  require every year: Year {
    has_year(spans, year) == any rival in compared { rival.allows(assemblage, year) }
  }

  claim is_within_extent(compared, assemblage, century) == is_among(spans, century)

  prove every span in spans { has_year(spans, span.first) and has_year(spans, span.last) }
  prove every rival in compared {
    every count in assemblage {
      if rival.spans.get(count.style_id) is some(span) {
        rival.allows(assemblage, span.first)
          and rival.allows(assemblage, span.last)
          and has_year(spans, span.first)
          and has_year(spans, span.last)
      }
    }
  }
}
