// Counts the whole valley's sites in each century, by what several chronologies say of them.
import json { Json }
import ./dating { Chronology, StyleCount }
import ./presence { MinYears, Presence }
import ./rivals { Verdict }
import ./settlement
import ./weights { Weight }
import ./years { Century, Span }

pub data Census is Json { finds: Int, ignored_finds: Int, centuries: List<CountedCentury> }

pub data CountedCentury is Json {
  century: Century,
  years: Span,
  verdicts: VerdictCounts,
  readings: List<CountedReading>,
  styles_at_issue: List<StyleAtIssue>,
}

pub data VerdictCounts is Json {
  agreed: Int = 0,
  disputed: Int = 0,
  unopposed: Int = 0,
  rejected: Int = 0,
  unknown: Int = 0,
}

// `sites` are those that the chronology says yes to. `weight` is that of all finds, at any site.
pub data CountedReading is Json { chronology_id: Int, sites: Int, weight: Weight }

pub data StyleAtIssue is Json { style_id: Int, sites: Int }

// There's an assemblage for each site, even if it has no finds.
pub fn count(
  compared: [Chronology],
  assemblages: [List<StyleCount>],
  min_years: MinYears,
) -> Census {
  pooled = settlement.pool(assemblages)
  tallies = tally_sites(compared, assemblages, centuries_of(compared, pooled), min_years)
  Census {
    finds: pooled.sum(count => count.finds),
    ignored_finds: rivals.ignored_finds(compared, pooled),
    centuries: tallies.map(tally => tally.finish(compared, pooled)),
  }
}

// From the first that a find reaches under any rival to the last.
fn centuries_of(compared: [Chronology], assemblage: [StyleCount]) -> List<Century> {
  spans = compared.flat_map(chronology => chronology.spans_of(assemblage))
  first = spans.map(span => span.first).min() else return []
  last = spans.map(span => span.last).max() else return []
  (start, end) = (years.century_position_of(first), years.century_position_of(last) + 1)
  List.filled_by(end - start, i => years.century_at(start + i))
}

// One century's counts so far. `yeses` has one for each rival.
data Tally {
  century: Century,
  yeses: List<Int>,
  verdicts: VerdictCounts = VerdictCounts {},
  sites_by_style: Map<Int, Int> = Map(),
}

fn tally_sites(
  compared: [Chronology],
  assemblages: [List<StyleCount>],
  centuries: [Century],
  min_years: MinYears,
) -> List<Tally> {
  var tallies = centuries.map(century => Tally { century, yeses: List.filled(compared.size, 0) })
  for assemblage in assemblages {
    site = presence.date(compared, assemblage)
    for edit tally in tallies { tally.add(site.in_century(tally.century, min_years)) }
  }

  tallies
}

fn Tally.add(edit self, site: Presence) {
  @verdicts.add(site.verdict)
  for i, reading in site.readings {
    if reading.answer == :yes { @yeses[i] += 1 }
  }

  for id in site.styles_at_issue { @sites_by_style.increment(id) }
}

fn VerdictCounts.add(edit self, verdict: Verdict) {
  match verdict {
    :agreed => @agreed += 1
    :disputed => @disputed += 1
    :unopposed => @unopposed += 1
    :rejected => @rejected += 1
    :unknown => @unknown += 1
  }
}

fn Tally.finish(self, compared: [Chronology], pooled: [StyleCount]) -> CountedCentury {
  CountedCentury {
    century: @century,
    years: years.years_of(@century),
    verdicts: @verdicts,
    readings: List.filled_by(compared.size, i => CountedReading {
      chronology_id: compared[i].id,
      sites: @yeses[i],
      weight: compared[i].weight_in(pooled, @century),
    }),
    styles_at_issue: ranked(@sites_by_style),
  }
}

// Most sites come first, and then lowest id.
fn ranked(sites_by_style: Map<Int, Int>) -> List<StyleAtIssue> {
  sites_by_style
    .map((style_id, sites) => StyleAtIssue { style_id, sites })
    .sorted_by(style => (-style.sites, style.style_id))
}
