// The public routes under /valley, which compare chronologies at every site.
import json { Json }
import server/db { Page }
import server/http { Anyone }
import server/owned
import server/verbs { Verbs }
import ./assemblages { all_assemblages }
import ./census { Census }
import ./chronologies
import ./comparison_routes { Abandonments, Chosen, show_abandonments }
import ./dating { Chronology }
import ./dating_routes { Strays }
import ./options { for_paging, read_by }
import ./presence { MinYears }
import ./settlement_routes { SummaryRateLimit }
import ./site_search
import ./sites { SiteView }
import ./undated
import ./verdicts { Reading, Verdict }
import ./years { Century }

pub fn add_routes(edit router: http.Router<Text>) {
  // Each of these may go through every site, which needs more than the usual 250 ms.
  router.with(http.Options { cpu: 10s }, group => {
    group.read("GET /valley/centuries", compare_centuries)
    group.read("GET /valley/centuries/:century", list_century)
    group.read("GET /valley/abandonments", list_abandonments)
  })
}

pub const route_options: options.ByRoute = [
  ("/valley/centuries", read_by<Chosen>() + read_by<Threshold>()),
  (
    "/valley/centuries/:century",
    read_by<Chosen>() + read_by<Threshold>() + read_by<Verdicts>() + for_paging,
  ),
  (
    "/valley/abandonments",
    read_by<Chosen>() + read_by<Strays>() + read_by<Verdicts>() + for_paging,
  ),
]

// A chronology's spans never change, so they needn't be read in the same snapshot as the finds.
fn load_chosen(chosen: Chosen) -> List<Chronology> {
  db.snapshot(tx => chronologies.load_compared(edit tx, chosen.chronology))
}

// This reads ?verdict=agreed&verdict=unknown.
data Verdicts is http.Query { verdict: List<Verdict> = [] }

fn Verdicts.keeps(self, verdict: Verdict) -> Bool { @verdict.is_empty() or @verdict.has(verdict) }

data Threshold is http.Query { min_years: MinYears = 1 }

fn compare_centuries(
  _: Anyone<SummaryRateLimit>,
  request: http.Request,
  chosen: Chosen,
  threshold: Threshold,
) -> Census {
  compared = load_chosen(chosen)
  assemblages = all_assemblages()
  request.compute(() => census.count(compared, assemblages, threshold.min_years))
}

data SitePresence is Json {
  site: SiteView,
  verdict: Verdict,
  ignored_finds: Int,
  readings: List<Reading>,
  styles_at_issue: List<Int>,
}

fn list_century(
  _: Anyone,
  request: http.Request,
  century: Century,
  chosen: Chosen,
  threshold: Threshold,
  wanted: Verdicts,
  paging: owned.Wanted<100>,
) -> Page<SitePresence> {
  compared = load_chosen(chosen)
  site_search.page(request, paging.page(), (site, assemblage) => {
    found = presence.date(compared, assemblage).in_century(century, threshold.min_years)
    if not wanted.keeps(found.verdict) { return none }
    SitePresence {
      site: sites.view(site),
      verdict: found.verdict,
      ignored_finds: undated.ignored_finds(compared, assemblage),
      readings: found.readings,
      styles_at_issue: found.styles_at_issue,
    }
  })
}

fn list_abandonments(
  _: Anyone,
  request: http.Request,
  chosen: Chosen,
  strays: Strays,
  wanted: Verdicts,
  paging: owned.Wanted<100>,
) -> Page<Abandonments> {
  compared = load_chosen(chosen)
  site_search.page(request, paging.page(), (site, assemblage) => {
    item = show_abandonments(site, assemblage, compared, strays)
    if item.abandonments.any(entry => wanted.keeps(entry.verdict)) { item } else { none }
  })
}
