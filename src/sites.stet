// Field workers record sites. Members may read the whole record, and the public only its area.
import error
import json { Json }
import sql { Row }
import server/db { Page, Tx }
import server/http { Anyone, Created, SignedIn }
import server/owned
import server/row
import server/row_ids { Id }
import server/verbs { Verbs }
import ./access { FieldWorker, PublicSite, Sites }
import ./grid { Area, Location }
import ./names { PublicName, Notes }
import ./options { for_paging }

pub fn add_routes(edit router: http.Router<Text>) {
  router.read("GET /sites", list_sites)
  router.query("GET /sites/:id", show_site)
}

pub const route_options: options.ByRoute = [("/sites", for_paging)]

// Only these may reach a site's location or its notes.
pub fn add_member_routes(edit router: http.Router<Text>) {
  claim before http.Router.adds(_, route, _) { route.entry is :credential }

  router.query("GET /sites/:id/record", show_record)
  router.change("POST /sites", add_site)
  router.change("PUT /sites/:id", correct_site)
  router.change("DELETE /sites/:id", remove_site)
}

// A site as every public reply shows it.
pub data SiteView is Json { id: Int, name: Text, area: Area }

pub fn view(site: PublicSite) -> SiteView {
  SiteView { id: site.id, name: site.name, area: site.cell.area() }
}

pub fn find(edit tx: Tx, id: Int) -> PublicSite {
  error.found(tx.find<PublicSite>(access.sites(), id))
}

fn list_sites(_: Anyone, paging: owned.Wanted<200>) -> Page<SiteView> {
  page = db.page<PublicSite>(access.sites(), "id", paging.page())
  Page { items: page.items.map(view), next: page.next }
}

fn show_site(_: Anyone, edit tx: Tx, id: Int) -> SiteView { view(find(edit tx, id)) }

data Record is Json, Row { id: Id<Sites>, name: Text, location: Location, notes: Text }

fn show_record(member: SignedIn<Text>, edit tx: Tx, id: Int) -> Record {
  error.found(tx.find<Record>(access.sites_for_member(member), id))
}

// If `notes` is left out, a new site has none, and a corrected one keeps its own.
data NewSite { name: PublicName, location: Location, notes: Notes? }
NewSite is Json { null_is_none = false }

fn add_site(worker: FieldWorker, edit tx: Tx, new: NewSite) -> Created<Record> {
  names.reserve(edit tx, :site, new.name)
  (location, cell, notes) = (new.location, new.location.cell(), new.notes else "")
  Created(row.required(tx.execute_one<Record>("""
    insert into {access.sites_for_field_worker(worker)}
      (name, notes, latitude, longitude, cell_row, cell_column)
    values ({new.name.text}, {notes},
      {location.latitude}, {location.longitude}, {cell.row}, {cell.column})
    returning *
    """)))
}

fn correct_site(worker: FieldWorker, edit tx: Tx, id: Int, new: NewSite) -> Record {
  names.rename(edit tx, :site, from: find(edit tx, id).name, to: new.name)
  (location, cell) = (new.location, new.location.cell())
  error.found(tx.execute_one<Record>("""
    update {access.sites_for_field_worker(worker)}
    set name = {new.name.text}, notes = coalesce({new.notes}, notes),
      latitude = {location.latitude}, longitude = {location.longitude},
      cell_row = {cell.row}, cell_column = {cell.column}
    where id = {id}
    returning *
    """))
}

fn remove_site(worker: FieldWorker, edit tx: Tx, id: Int) {
  if tx.one<Int>("select id from {access.finds()} where site_id = {id} limit 1") is not none {
    fail error.conflict("Remove this site's finds first.", code: "has_finds")
  }

  names.release(edit tx, :site, find(edit tx, id).name)
  tx.must_change("delete from {access.sites_for_field_worker(worker)} where id = {id}")
}
