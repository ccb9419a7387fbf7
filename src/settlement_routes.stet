// The public routes that show settlement by century and by year, under one chronology.
import json { Json }
import server/db { Page, Tx }
import server/http { Anyone }
import server/owned
import server/rate
import server/verbs { Verbs }
import ./access { PublicSite }
import ./assemblages { all_assemblages, with_assemblages }
import ./chronologies
import ./dating { Chronology }
import ./occupation
import ./options { for_paging }
import ./settlement { Summary }
import ./sites { SiteView }
import ./weights { Weight }
import ./years { Century, Span, Year }

pub fn add_routes(edit router: http.Router<Text>) {
  // A summary can't be asked for in pages, and a large valley's needs more than the usual 250 ms.
  router.with(http.Options { cpu: 10s }, group => {
    group.read("GET /chronologies/:chronology_id/centuries", summarize_centuries)
  })

  router.query("GET /chronologies/:chronology_id/centuries/:century", list_sites_in_century)
  router.query("GET /chronologies/:chronology_id/years/:year", list_sites_in_year)
}

pub const route_options: options.ByRoute = [
  ("/chronologies/:chronology_id/centuries/:century", for_paging),
  ("/chronologies/:chronology_id/years/:year", for_paging),
]

// A summary reads every find, so one address can't ask for it without end.
pub type SummaryRateLimit {}
pub SummaryRateLimit is http.Limit { rate = rate.Rate { name: "summaries", n: 30, per: 1m } }

fn summarize_centuries(
  _: Anyone<SummaryRateLimit>,
  request: http.Request,
  chronology_id: Int,
) -> Summary {
  // A chronology's spans never change, so they needn't be read in the same snapshot as the finds.
  chronology = db.snapshot(tx => chronologies.load(edit tx, chronology_id))
  assemblages = all_assemblages()
  request.compute(() => settlement.summarize(chronology, assemblages))
}

type Paging = owned.Wanted<100>

// `periods` has just the years that are in the century, since two sites in one century needn't have
// a year in common.
data SiteInCentury is Json { site: SiteView, periods: List<Span>, weight: Weight }

fn list_sites_in_century(
  _: Anyone,
  edit tx: Tx,
  chronology_id: Int,
  century: Century,
  paging: Paging,
) -> Page<SiteInCentury> {
  (chronology, during) = (chronologies.load(edit tx, chronology_id), years.years_of(century))
  page = sites_inhabited(edit tx, chronology, during, paging)

  items = with_assemblages(edit tx, page.items).map(((site, assemblage)) => SiteInCentury {
    site: sites.view(site),
    periods: occupation.parts_within(chronology.periods_of(assemblage), during),
    weight: chronology.weight_in(assemblage, century),
  })

  Page { items, next: page.next }
}

fn list_sites_in_year(
  _: Anyone,
  edit tx: Tx,
  chronology_id: Int,
  year: Year,
  paging: Paging,
) -> Page<SiteView> {
  chronology = chronologies.load(edit tx, chronology_id)
  page = sites_inhabited(edit tx, chronology, Span { first: year, last: year }, paging)
  Page { items: page.items.map(sites.view), next: page.next }
}

// The sites with a find that could date from one of those years.
fn sites_inhabited(
  edit tx: Tx,
  chronology: Chronology,
  during: Span,
  paging: Paging,
) -> Page<PublicSite> {
  style_ids = chronology.spans.filter_map((id, span) => span.overlap(during).map(_ => id))
  inhabited = access.sites()
    .where("id in (select site_id from {access.finds()} where style_id = any({style_ids}))")
  tx.page<PublicSite>(inhabited, "id", paging.page())
}
