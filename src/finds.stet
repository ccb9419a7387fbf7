// Field workers enter finds. A find has no date of its own, just a style for a chronology to date.
import error
import json { Json }
import sql { Row }
import server/db { Page, Tx }
import server/http { Anyone, Created, SignedIn }
import server/owned
import server/row
import server/row_ids { Id }
import server/verbs { Verbs }
import ./access { FieldWorker, Finds, PublicFind }
import ./names { Notes }
import ./options { for_paging }
import ./sites
import ./styles

pub fn add_routes(edit router: http.Router<Text>) {
  router.query("GET /sites/:site_id/finds", list_finds)
}

pub const route_options: options.ByRoute = [("/sites/:site_id/finds", for_paging)]

// Only these may reach a find's notes.
pub fn add_member_routes(edit router: http.Router<Text>) {
  claim before http.Router.adds(_, route, _) { route.entry is :credential }

  router.query("GET /finds/:id/record", show_record)
  router.change("POST /sites/:site_id/finds", add_find)
  router.change("DELETE /finds/:id", remove_find)
}

fn list_finds(_: Anyone, edit tx: Tx, site_id: Int, paging: owned.Wanted<200>) -> Page<PublicFind> {
  site = sites.find(edit tx, site_id)
  tx.page<PublicFind>(access.finds().where("site_id = {site.id}"), "id", paging.page())
}

data Record is Json, Row {
  id: Id<Finds>,
  site_id: Int,
  style_id: Int,
  recorded_by: Int,
  notes: Text,
}

fn show_record(member: SignedIn<Text>, edit tx: Tx, id: Int) -> Record {
  error.found(tx.find<Record>(access.finds_for_member(member), id))
}

data NewFind is Json { style_id: Int, notes: Notes = "" }

fn add_find(worker: FieldWorker, edit tx: Tx, site_id: Int, new: NewFind) -> Created<Record> {
  site = sites.find(edit tx, site_id)
  styles.check_known(edit tx, [new.style_id])
  Created(row.required(tx.execute_one<Record>("""
    insert into {access.finds_for_field_worker(worker)} (site_id, style_id, recorded_by, notes)
    values ({site.id}, {new.style_id}, {worker.id}, {new.notes})
    returning *
    """)))
}

fn remove_find(worker: FieldWorker, edit tx: Tx, id: Int) {
  tx.must_change("delete from {access.finds_for_field_worker(worker)} where id = {id}")
}
