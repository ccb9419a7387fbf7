// The public routes that date finds and sites under one chronology.
import error
import json { Json }
import server/db { Tx }
import server/http { Anyone }
import server/verbs { Verbs }
import ./access { PublicFind }
import ./assemblages { assemblage_of }
import ./chronologies
import ./dating { MinFinds, Sifted, StyleCount }
import ./options { read_by }
import ./sites { SiteView }
import ./weights { Share }
import ./years { Span }

pub fn add_routes(edit router: http.Router<Text>) {
  router.query("GET /chronologies/:chronology_id/finds/:id", date_find)
  router.query("GET /chronologies/:chronology_id/sites/:id", date_site)
}

pub const route_options: options.ByRoute = [
  ("/chronologies/:chronology_id/sites/:id", read_by<Strays>()),
]

data DatedFind { id: Int, site_id: Int, style_id: Int, years: Span?, centuries: List<Share> }
DatedFind is Json { writes_null = true }

fn date_find(_: Anyone, edit tx: Tx, chronology_id: Int, id: Int) -> DatedFind {
  chronology = chronologies.load(edit tx, chronology_id)
  find = error.found(tx.find<PublicFind>(access.finds(), id))
  DatedFind {
    id,
    site_id: find.site_id,
    style_id: find.style_id,
    years: chronology.spans.get(find.style_id),
    centuries: chronology.weigh([StyleCount { style_id: find.style_id, finds: 1 }]).centuries,
  }
}

data DatedStyle { style_id: Int, finds: Int, years: Span? }
DatedStyle is Json { writes_null = true }

data DatedSite is Json {
  site: SiteView,
  finds: Int,
  undated_finds: Int,
  stray_finds: Int,
  styles: List<DatedStyle>,
  periods: List<Span>,
  gaps: List<Span>,
  centuries: List<Share>,
}

pub data Strays is http.Query { min_finds: MinFinds = 1 }

fn date_site(_: Anyone, edit tx: Tx, chronology_id: Int, id: Int, strays: Strays) -> DatedSite {
  chronology = chronologies.load(edit tx, chronology_id)
  site = sites.find(edit tx, id)
  assemblage = assemblage_of(edit tx, id)
  sifted = Sifted { assemblage, min_finds: strays.min_finds }
  weighing = chronology.weigh(assemblage)
  DatedSite {
    site: sites.view(site),
    finds: assemblage.sum(count => count.finds),
    undated_finds: weighing.undated_finds,
    stray_finds: sifted.stray_finds(),
    styles: assemblage.map(count => DatedStyle {
      style_id: count.style_id,
      finds: count.finds,
      years: chronology.spans.get(count.style_id),
    }),
    periods: chronology.periods_of(sifted.without_strays()),
    gaps: chronology.gaps_of(sifted),
    centuries: weighing.centuries,
  }
}
