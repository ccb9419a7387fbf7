// Counts the whole valley's sites in each century, by what several chronologies say of them.
part proofs/census

import json { Json }
import ./dating { Chronology, StyleCount }
import ./occupation { has_year }
import ./presence { MinYears, Presence, Question }
import ./settlement
import ./undated
import ./verdicts { Verdict }
import ./weights { Weight }
import ./years { Century, Span, Year }

pub data Census is Json { finds: Int, ignored_finds: Int, centuries: List<CountedCentury> }

pub data CountedCentury is Json {
  century: Century,
  years: Span,
  verdicts: VerdictCounts,
  readings: List<CountedReading>,
  styles_at_issue: List<StyleAtIssue>,
}

pub data VerdictCounts is Json {
  agreed: Int = 0,
  disputed: Int = 0,
  unopposed: Int = 0,
  rejected: Int = 0,
  unknown: Int = 0,
}

// `sites` are those that the chronology says yes to. `weight` is that of all finds, at any site.
pub data CountedReading is Json { chronology_id: Int, sites: Int, weight: Weight }

pub data StyleAtIssue is Json { style_id: Int, sites: Int }

// There's an assemblage for each site, even if it has no finds.
pub fn count(
  compared: [Chronology],
  assemblages: [List<StyleCount>],
  min_years: MinYears,
) -> Census {
  spec all_finds = settlement.joined(assemblages)
  claim result.finds == all_finds.sum(count => count.finds)
  claim every one in result.centuries {
    one.is_count_of(Question { compared, century: one.century, min_years }, assemblages)
  }

  // No site is lost or counted twice.
  claim every one in result.centuries { one.verdicts.total() == assemblages.size }

  // Each rival's figures are those of its own summary.
  claim every one in result.centuries {
    one.readings.size == compared.size and every i in 0..compared.size {
      one.readings[i].weight.units == compared[i].shares_in(all_finds, one.century)
        and (min_years > 1
          or one.readings[i].sites == settlement.sites_in(compared[i], assemblages, one.century))
    }
  }

  // They run from the first century that a find reaches under any rival to the last.
  claim every i in 1..result.centuries.size {
    result.centuries[i].century == years.after(result.centuries[i - 1].century)
  }

  claim every century: Century {
    (any one in result.centuries { one.century == century })
      == is_within_extent(compared, all_finds, century)
  }

  pooled = settlement.pool(assemblages)
  reached = centuries_of(compared, pooled)
  tallies = tally_sites(compared, assemblages, reached, min_years)
  centuries = tallies.map(tally => tally.finish(compared, pooled))
  prove every k in 0..centuries.size {
    centuries[k].century == reached[k]
      and centuries[k].is_count_of(
        Question { compared, century: reached[k], min_years },
        assemblages,
      )
  } by {
    finishing_keeps_counts(
      Question { compared, century: reached[k], min_years },
      assemblages,
      tallies[k],
      centuries[k],
    )
  }

  prove every one in centuries { one.verdicts.total() == assemblages.size } by {
    each_site_has_one_verdict(Question { compared, century: one.century, min_years }, assemblages)
  }

  prove every one in centuries {
    every i in 0..compared.size {
      min_years > 1
        or one.readings[i].sites == settlement.sites_in(compared[i], assemblages, one.century)
    }
  } by {
    one_year_is_any_year(compared[i], assemblages, one.century)
  }

  prove every century: Century {
    is_within_extent(compared, pooled, century) == is_within_extent(compared, all_finds, century)
  }

  Census {
    finds: pooled.sum(count => count.finds),
    ignored_finds: undated.ignored_finds(compared, pooled),
    centuries,
  }
}

// Each count is of the sites that get that answer when they're asked about one by one.
spec fn CountedCentury.is_count_of(self, question: Question, sites: [List<StyleCount>]) -> Bool {
  @years == years.years_of(question.century)
    and @verdicts.are_of(question, sites)
    and @readings.size == question.compared.size
    and (every i in 0..@readings.size {
      @readings[i].chronology_id == question.compared[i].id
        and @readings[i].sites
          == yeses_from(question.compared[i], sites, question.century, question.min_years)
    })
    and are_ranked(@styles_at_issue)
    and (every style in @styles_at_issue {
      style.sites > 0 and style.sites == sites_at_issue(question, sites, style.style_id)
    })
    and every id: Int {
      sites_at_issue(question, sites, id) == 0
        or any style in @styles_at_issue { style.style_id == id }
    }
}

spec fn VerdictCounts.are_of(self, question: Question, sites: [List<StyleCount>]) -> Bool {
  @agreed == sites_with(question, sites, :agreed)
    and @disputed == sites_with(question, sites, :disputed)
    and @unopposed == sites_with(question, sites, :unopposed)
    and @rejected == sites_with(question, sites, :rejected)
    and @unknown == sites_with(question, sites, :unknown)
}

spec fn VerdictCounts.total(self) -> Int { @agreed + @disputed + @unopposed + @rejected + @unknown }

spec fn sites_with(question: Question, sites: [List<StyleCount>], verdict: Verdict) -> Int {
  sites.count(site => question.verdict(site) == verdict)
}

spec fn yeses_from(
  chronology: Chronology,
  sites: [List<StyleCount>],
  century: Century,
  min_years: Int,
) -> Int {
  sites.count(site => presence.says_yes(chronology, site, century, min_years))
}

spec fn sites_at_issue(question: Question, sites: [List<StyleCount>], style_id: Int) -> Int {
  sites.count(site => question.is_at_issue(site, style_id))
}

spec fn are_ranked(styles: [StyleAtIssue]) -> Bool {
  every i in 0..styles.size {
    every j in i + 1..styles.size {
      styles[i].sites > styles[j].sites
        or (styles[i].sites == styles[j].sites and styles[i].style_id < styles[j].style_id)
    }
  }
}

// Under some rival a find reaches that century or an earlier one, and under some it or a later one.
spec fn is_within_extent(compared: [Chronology], finds: [StyleCount], century: Century) -> Bool {
  during = years.years_of(century)
  (any rival in compared { rival.reaches(finds, -20_000, during.last) })
    and any rival in compared { rival.reaches(finds, during.first, 20_000) }
}

fn centuries_of(compared: [Chronology], assemblage: [StyleCount]) -> List<Century> {
  claim every i in 1..result.size { result[i] == years.after(result[i - 1]) }
  claim every century: Century {
    result.has(century) == is_within_extent(compared, assemblage, century)
  }

  spans = compared.flat_map(chronology => chronology.spans_of(assemblage))
  prove every year: Year {
    has_year(spans, year) == any rival in compared { rival.allows(assemblage, year) }
  }

  prove every century: Century {
    is_within_extent(compared, assemblage, century) == is_among(spans, century)
  } by {
    same_years_have_one_extent(compared, assemblage, spans, century)
  }

  centuries_across(spans)
}

fn centuries_across(spans: [Span]) -> List<Century> {
  claim every i in 1..result.size { result[i] == years.after(result[i - 1]) }
  claim every century: Century { result.has(century) == is_among(spans, century) }

  first = spans.map(span => span.first).min() else return []
  last = spans.map(span => span.last).max() else return []
  (start, end) = (years.century_position_of(first), years.century_position_of(last) + 1)
  centuries = List.filled_by(end - start, i => years.century_at(start + i))
  prove every century: Century {
    if start <= years.position_of_century(century) < end {
      centuries[years.position_of_century(century) - start] == century
    }
  }

  centuries
}

// One century's counts so far. `yeses` has one for each rival.
data Tally {
  century: Century,
  yeses: List<Int>,
  verdicts: VerdictCounts = VerdictCounts {},
  sites_by_style: Map<Int, Int> = Map(),
}

spec fn Tally.is_of(self, question: Question, sites: [List<StyleCount>]) -> Bool {
  @century == question.century
    and @verdicts.are_of(question, sites)
    and @yeses.size == question.compared.size
    and (every i in 0..@yeses.size {
      @yeses[i] == yeses_from(question.compared[i], sites, question.century, question.min_years)
    })
    and (every _, count in @sites_by_style { count > 0 })
    and every id: Int {
      (@sites_by_style.get(id) else 0) == sites_at_issue(question, sites, id)
    }
}

fn tally_sites(
  compared: [Chronology],
  assemblages: [List<StyleCount>],
  centuries: [Century],
  min_years: MinYears,
) -> List<Tally> {
  claim result.size == centuries.size and every k in 0..result.size {
    result[k].is_of(Question { compared, century: centuries[k], min_years }, assemblages)
  }

  var tallies = centuries.map(century => Tally { century, yeses: List.filled(compared.size, 0) })
  for at, assemblage in assemblages {
    // Each century's tally is that of the sites so far.
    invariant tallies.size == centuries.size and every k in 0..centuries.size {
      tallies[k].is_of(Question { compared, century: centuries[k], min_years }, assemblages[..at])
    }

    site = presence.date(compared, assemblage)
    for now, century in centuries {
      invariant every k in 0..now {
        tallies[k].is_of(
          Question { compared, century: centuries[k], min_years },
          assemblages[..at + 1],
        )
      }

      // The later centuries have yet to count this site.
      invariant every k in now..centuries.size {
        tallies[k].is_of(Question { compared, century: centuries[k], min_years }, assemblages[..at])
      }

      spec before = tallies[now]
      found = site.in_century(century, min_years)
      tallies[now].add(found)
      proof one_more_site(
        Question { compared, century, min_years },
        assemblages,
        at,
        found,
        before,
        tallies[now],
      )
    }
  }

  tallies
}

fn Tally.add(edit self, site: Presence) {
  proved require site.readings.size == @yeses.size and presence.are_ascending(site.styles_at_issue)
  claim is_added(old self, site, self)

  @verdicts.add(site.verdict)
  for i, reading in site.readings {
    if reading.answer == :yes { @yeses[i] += 1 }
  }

  for i, id in site.styles_at_issue {
    invariant every one: Int {
      @sites_by_style.get(one)
        == if site.styles_at_issue[..i].has(one) {
          some(((old @sites_by_style).get(one) else 0) + 1)
        } else {
          (old @sites_by_style).get(one)
        }
    }

    @sites_by_style.get_or_insert(id, 0) += 1
  }
}

fn VerdictCounts.add(edit self, verdict: Verdict) {
  match verdict {
    :agreed => @agreed += 1
    :disputed => @disputed += 1
    :unopposed => @unopposed += 1
    :rejected => @rejected += 1
    :unknown => @unknown += 1
  }
}

fn Tally.finish(self, compared: [Chronology], pooled: [StyleCount]) -> CountedCentury {
  proved require @yeses.size == compared.size
  claim is_finished(self, compared, result)
  claim every i in 0..compared.size {
    result.readings[i].weight.units == compared[i].shares_in(pooled, @century)
  }

  CountedCentury {
    century: @century,
    years: years.years_of(@century),
    verdicts: @verdicts,
    readings: List.filled_by(compared.size, i => CountedReading {
      chronology_id: compared[i].id,
      sites: @yeses[i],
      weight: compared[i].weight_in(pooled, @century),
    }),
    styles_at_issue: ranked(@sites_by_style),
  }
}

// Most sites come first, and then lowest id.
fn ranked(sites_by_style: Map<Int, Int>) -> List<StyleAtIssue> {
  claim are_ranked(result) and lists_all(result, sites_by_style)

  sites_by_style
    .map((style_id, sites) => StyleAtIssue { style_id, sites })
    .sorted_by(style => (-style.sites, style.style_id))
}
