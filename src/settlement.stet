// Adds up the whole valley's settlement in each century, under one chronology.
part proofs/settlement

import json { Json }
import ./dating { Chronology, StyleCount }
import ./occupation
import ./weights { Weight }
import ./years { Century, Span, Year }

pub data CenturySummary is Json { century: Century, years: Span, sites: Int, weight: Weight }
pub data Summary is Json { finds: Int, undated_finds: Int, centuries: List<CenturySummary> }

// There's an assemblage for each site.
pub fn summarize(chronology: Chronology, assemblages: [List<StyleCount>]) -> Summary {
  spec all_finds = joined(assemblages)

  // No find is lost or counted twice.
  claim result.finds == all_finds.sum(count => count.finds)
  claim result.centuries.sum(one => one.weight.units) + result.undated_finds * 1_000_000
    == result.finds * 1_000_000

  claim result.undated_finds == chronology.undated_in(all_finds)
  claim every one in result.centuries {
    one.years == years.years_of(one.century)
      and one.weight.units == chronology.shares_in(all_finds, one.century)
      and one.sites == sites_in(chronology, assemblages, one.century)
  }

  // They run from the first century that a find reaches to the last.
  claim every i in 1..result.centuries.size {
    result.centuries[i].century == years.after(result.centuries[i - 1].century)
  }

  claim every century: Century {
    (any one in result.centuries { one.century == century })
      == chronology.is_within_extent(all_finds, century)
  }

  (pooled, sites_by_century) = (pool(assemblages), count_sites(chronology, assemblages))
  weighing = chronology.weigh(pooled)
  Summary {
    finds: pooled.sum(count => count.finds),
    undated_finds: weighing.undated_finds,
    centuries: weighing.centuries.map(share => CenturySummary {
      century: share.century,
      years: years.years_of(share.century),
      sites: sites_by_century.get(share.century) else 0,
      weight: share.weight,
    }),
  }
}

pub spec fn joined(assemblages: [List<StyleCount>]) -> [StyleCount] {
  assemblages.flat_map(assemblage => assemblage)
}

// ## Pooling the finds

// They have the same styles and as many finds, and no chronology weighs them differently.
spec fn weigh_alike(ours: [StyleCount], theirs: [StyleCount]) -> Bool {
  ours.sum(count => count.finds) == theirs.sum(count => count.finds)
    and (every our in ours {
      any their in theirs { our.style_id == their.style_id }
    })
    and (every their in theirs {
      any our in ours { our.style_id == their.style_id }
    })
    and every chronology: Chronology {
      chronology.undated_in(ours) == chronology.undated_in(theirs) and every century: Century {
        chronology.shares_in(ours, century) == chronology.shares_in(theirs, century)
      }
    }
}

// Returns one count for each style, so that weighing takes no longer when there are more sites.
pub fn pool(assemblages: [List<StyleCount>]) -> List<StyleCount> {
  claim weigh_alike(result, joined(assemblages))

  var finds_by_style = Map<Int, Size>()
  for at, assemblage in assemblages {
    invariant weigh_alike(counts_of(finds_by_style), joined(assemblages[..at]))

    for i, count in assemblage {
      invariant weigh_alike(counts_of(finds_by_style), joined(assemblages[..at]) + assemblage[..i])

      spec before = counts_of(finds_by_style)
      finds_by_style.get_or_insert(count.style_id, 0) += count.finds
      proof one_more_count(
        before,
        counts_of(finds_by_style),
        joined(assemblages[..at]) + assemblage[..i],
        count,
      )
    }
  }

  finds_by_style.map((style_id, finds) => StyleCount { style_id, finds })
}

spec fn counts_of(finds_by_style: Map<Int, Size>) -> [StyleCount] {
  finds_by_style.entry_list().map(entry => StyleCount { style_id: entry.key, finds: entry.value })
}

// ## Counting the sites

// The number of sites with a find that could date from that century.
pub spec fn sites_in(
  chronology: Chronology,
  assemblages: [List<StyleCount>],
  century: Century,
) -> Int {
  during = years.years_of(century)
  assemblages.count(assemblage => chronology.reaches(assemblage, during.first, during.last))
}

fn count_sites(chronology: Chronology, assemblages: [List<StyleCount>]) -> Map<Int, Int> {
  claim every century: Century {
    (result.get(century) else 0) == sites_in(chronology, assemblages, century)
  }

  var sites_by_century = Map<Int, Int>()
  for at, assemblage in assemblages {
    invariant every century: Century {
      (sites_by_century.get(century) else 0) == sites_in(chronology, assemblages[..at], century)
    }

    reached = centuries_reached(chronology, assemblage)
    for i, century in reached {
      invariant every one: Century {
        (sites_by_century.get(one) else 0)
          == sites_in(chronology, assemblages[..at], one)
            + if reached[..i].has(one) { 1 } else { 0 }
      }

      sites_by_century.increment(century)
    }
  }

  sites_by_century
}

// A century that two of the site's periods reach is listed once.
fn centuries_reached(chronology: Chronology, assemblage: [StyleCount]) -> List<Century> {
  claim every i in 0..result.size {
    every j in i + 1..result.size { result[i] < result[j] }
  }

  claim every century: Century {
    spec during = years.years_of(century)
    result.has(century) == chronology.reaches(assemblage, during.first, during.last)
  }

  periods = chronology.periods_of(assemblage)
  var reached = List<Century>()
  for i, period in periods {
    invariant reached.is_sorted()

    for at in years.century_position_of(period.first)..years.century_position_of(period.last) + 1 {
      // None comes after the next to be added, which keeps them sorted.
      invariant every century in reached {
        years.position_of_century(century) <= min(at, years.century_position_of(period.last))
      }

      invariant every century: Century {
        reached.has(century)
          == ((any done in periods[..i] { touches(done, century) })
            or years.century_position_of(period.first) <= years.position_of_century(century) < at)
      }

      reached.push(years.century_at(at))
    }
  }

  prove every century: Century {
    reached.has(century)
      == chronology.reaches(assemblage, years.years_of(century).first, years.years_of(century).last)
  } by {
    same_years_reach_alike(chronology, assemblage, periods, years.years_of(century))
  }

  reached.dedup()
  reached
}

spec fn touches(span: Span, century: Century) -> Bool {
  span.first <= years.years_of(century).last and years.years_of(century).first <= span.last
}
