// Pages of sites that are picked by a calculation, which a statement can't do.
import sql { Row }
import server/db { Page, PageRequest }
import server/http
import ./access { PublicSite }
import ./assemblages { with_assemblages }
import ./dating { StyleCount }

const sites_per_batch = 200

// Returns a page of the items that `item_for` gives, in order of site. It reads on until it has one
// too many, so a page that has a `next` is full, and something follows it.
pub fn page<T: Copy + Owned>(
  request: http.Request,
  wanted: PageRequest,
  item_for: pure fn(PublicSite, [StyleCount]) -> T?,
) -> Page<T> {
  var found = List<(Int, T)>(), after = wanted.after
  while found.size <= wanted.limit {
    // Each batch is a snapshot of its own, so that no connection is held during the calculations.
    (batch, next) = db.snapshot(tx => {
      listed =
        tx.page<PublicSite>(access.sites(), "id", PageRequest { after, limit: sites_per_batch })
      (with_assemblages(edit tx, listed.items), listed.next)
    })

    room = wanted.limit + 1 - found.size
    found.append(request.compute(() => first_found(batch, room, item_for)))
    if next is none { break }
    after = next
  }

  next = next_after(found.map(((id, _)) => id), wanted.limit)
  found.truncate(wanted.limit)
  Page { items: found.map(((_, item)) => item), next }
}

// Returns up to `most` items, each with its site's id.
fn first_found<T: Copy + Owned>(
  batch: [(PublicSite, List<StyleCount>)],
  most: Int,
  item_for: pure fn(PublicSite, [StyleCount]) -> T?,
) -> List<(Int, T)> {
  var found = List<(Int, T)>()
  for (site, assemblage) in batch {
    if found.size == most { break }
    if item_for(site, assemblage) is some(item) { found.push((site.id, item)) }
  }

  found
}

data SiteId is Row { id: Int }

// Only a query can make a `next`. This one pages the ids themselves, and not their sites, in case
// one of those has just been removed.
fn next_after(ids: [Int], limit: Int) -> Text? {
  if ids.size <= limit { return none }
  rows: sql.Rows<SiteId> = "select unnest({ids}::bigint[]) as id"
  db.page<SiteId>(rows, "id", PageRequest { limit }).next
}
