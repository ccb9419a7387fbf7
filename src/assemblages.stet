// Reads sites' assemblages: how many finds of each style they have.
import sql { Row }
import server/db { Tx }
import ./access { PublicFind, PublicSite }
import ./dating { StyleCount }

data SiteCount is Row { site_id: Int, count: StyleCount }

// They're keyed by site.
type Assemblages = Map<Int, List<StyleCount>>

// Each is in order of style.
fn assemblages_among(edit tx: Tx, finds: sql.Rows<PublicFind>) -> Assemblages {
  counts = tx.all<SiteCount>("""
    select site_id, style_id, count(*) as finds from {finds}
    group by site_id, style_id order by site_id, style_id
    """)

  var by_site = Assemblages()
  for counted in counts {
    by_site.get_or_insert(counted.site_id, []).push(counted.count)
  }

  by_site
}

pub fn assemblage_of(edit tx: Tx, site_id: Int) -> List<StyleCount> {
  assemblages_among(edit tx, access.finds().where("site_id = {site_id}")).get(site_id) else []
}

pub fn with_assemblages(edit tx: Tx, listed: [PublicSite]) -> List<(PublicSite, List<StyleCount>)> {
  ids = listed.map(site => site.id)
  var by_site = assemblages_among(edit tx, access.finds().where("site_id = any({ids})"))
  listed.map(site => (site, by_site.swap_remove(site.id) else []))
}

// Both are null for a site that has no finds.
data AnyCount is Row { site_id: Int, style_id: Int?, finds: Size? }

// There's one for each site, even if it's empty. They're read from one snapshot, in batches, so
// that other requests get their turns.
pub fn all_assemblages() -> List<List<StyleCount>> {
  counts: sql.Statement<AnyCount> = """
    select site_id, style_id, count(*) as finds from {access.finds()} group by site_id, style_id
    union all
    select id, null, null from {access.sites()}
    where not exists (select 1 from {access.finds()} where find.site_id = site.id)
    """

  var by_site = Assemblages()
  db.each_batch<AnyCount>(counts, batch => {
    for counted in batch {
      edit assemblage = by_site.get_or_insert(counted.site_id, [])
      if counted.style_id is some(style_id) and counted.finds is some(finds) {
        assemblage.push(StyleCount { style_id, finds })
      }
    }
  })

  by_site.values()
}
