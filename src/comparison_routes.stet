// The public routes that compare chronologies at one site, or between it and others.
import error
import json { Json }
import server/db { Page }
import server/http { Anyone }
import server/owned
import server/verbs { Verbs }
import ./abandonments { Abandonment, abandonments_at }
import ./access { PublicSite }
import ./assemblages { assemblage_of, with_assemblages }
import ./chronologies
import ./contemporaries
import ./dating { Chronology, Sifted, StyleCount }
import ./dating_routes { Strays }
import ./empty_years
import ./options { for_paging, read_by }
import ./sites { SiteView }
import ./undated { Undated }
import ./verdicts { Reading, Verdict, verdict_of }
import ./years { Span }

pub fn add_routes(edit router: http.Router<Text>) {
  router.read("GET /sites/:id/overlap/:other_id", compare_pair)
  router.read("GET /sites/:id/neighbors", compare_neighbors)
  router.read("GET /sites/:id/abandonments", compare_abandonments)
}

pub const route_options: options.ByRoute = [
  ("/sites/:id/overlap/:other_id", read_by<Chosen>()),
  ("/sites/:id/neighbors", read_by<Reach>() + read_by<Chosen>() + for_paging),
  ("/sites/:id/abandonments", read_by<Chosen>() + read_by<Strays>()),
]

// This reads ?chronology=1&chronology=2.
pub data Chosen is http.Query { chronology: List<Int> = [] }

// Whether `site` is a possible contemporary of the one that was asked about.
data Overlap is Json {
  site: SiteView,
  verdict: Verdict,
  ignored_finds: Int,
  readings: List<Reading>,
}

fn overlap_with(
  site: PublicSite,
  theirs: [StyleCount],
  ours: [StyleCount],
  compared: [Chronology],
) -> Overlap {
  readings = contemporaries.overlaps(compared, ours, theirs)
  ignored_finds = undated.ignored_finds(compared, ours) + undated.ignored_finds(compared, theirs)
  Overlap { site: sites.view(site), verdict: verdict_of(readings), ignored_finds, readings }
}

fn compare_pair(_: Anyone, id: Int, other_id: Int, chosen: Chosen) -> Overlap {
  if id == other_id {
    fail error.bad_request("Name two different sites.", code: "same_site")
  }

  db.snapshot(tx => {
    (site, other) = (sites.find(edit tx, id), sites.find(edit tx, other_id))
    (ours, theirs) = (assemblage_of(edit tx, site.id), assemblage_of(edit tx, other.id))
    overlap_with(other, theirs, ours, chronologies.load_compared(edit tx, chosen.chronology))
  })
}

// It's in cells of the public grid. If it were a true distance, a reader could vary it to find how
// far apart sites are, and place them all from two or three that are known.
type Cells = Int where 0 <= it <= 7200
data Reach is http.Query { within: Cells = 1 }

fn compare_neighbors(
  _: Anyone,
  request: http.Request,
  id: Int,
  reach: Reach,
  chosen: Chosen,
  paging: owned.Wanted<50>,
) -> Page<Overlap> {
  (compared, ours, neighbors, next) = db.snapshot(tx => {
    cell = sites.find(edit tx, id).cell
    nearby = access.sites().where("""
      id <> {id}
      and cell_row between {cell.row - reach.within} and {cell.row + reach.within}
      and cell_column between {cell.column - reach.within} and {cell.column + reach.within}
      """)

    page = tx.page<PublicSite>(nearby, "id", paging.page())
    (
      chronologies.load_compared(edit tx, chosen.chronology),
      assemblage_of(edit tx, id),
      with_assemblages(edit tx, page.items),
      page.next,
    )
  })

  items = request.compute(() => {
    neighbors.map(((site, theirs)) => overlap_with(site, theirs, ours, compared))
  })

  Page { items, next }
}

pub data Abandonments is Json {
  site: SiteView,
  abandonments: List<Abandonment>,
  ignored_finds: Int,
  undated_by_chronology: List<Undated>,
  stray_finds: Int,
  empty_under_all: List<Span>,
}

pub fn show_abandonments(
  site: PublicSite,
  assemblage: [StyleCount],
  compared: [Chronology],
  strays: Strays,
) -> Abandonments {
  sifted = Sifted { assemblage, min_finds: strays.min_finds }
  Abandonments {
    site: sites.view(site),
    abandonments: abandonments_at(compared, sifted),
    ignored_finds: undated.ignored_finds(compared, assemblage),
    undated_by_chronology: undated.undated_by_chronology(compared, assemblage),
    stray_finds: sifted.stray_finds(),
    empty_under_all: empty_years.empty_under_all(compared, sifted),
  }
}

fn compare_abandonments(
  _: Anyone,
  request: http.Request,
  id: Int,
  chosen: Chosen,
  strays: Strays,
) -> Abandonments {
  (site, assemblage, compared) = db.snapshot(tx => {
    (
      sites.find(edit tx, id),
      assemblage_of(edit tx, id),
      chronologies.load_compared(edit tx, chosen.chronology),
    )
  })

  request.compute(() => show_abandonments(site, assemblage, compared, strays))
}
