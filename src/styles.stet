// The pottery styles that finds and chronologies both refer to.
import error
import json { Json }
import sql { Row }
import server/db { Page, Tx }
import server/http { Anyone, Created, SignedIn }
import server/owned
import server/row
import server/row_ids { Id }
import server/verbs { Verbs }
import ./access { Styles }
import ./names { PublicName }
import ./options { for_paging }

pub fn add_routes(edit router: http.Router<Text>) {
  router.read("GET /styles", list_styles)
  router.change("POST /styles", add_style)
}

pub const route_options: options.ByRoute = [("/styles", for_paging)]

data Style is Json, Row { id: Id<Styles>, name: Text }

fn list_styles(_: Anyone, paging: owned.Wanted<200>) -> Page<Style> {
  db.page<Style>(access.styles(), "id", paging.page())
}

data NewStyle is Json { name: PublicName }

fn add_style(member: SignedIn<Text>, edit tx: Tx, new: NewStyle) -> Created<Style> {
  names.reserve(edit tx, :style, new.name)
  Created(row.required(tx.execute_one<Style>("""
    insert into {access.styles_for_member(member)} (name) values ({new.name.text}) returning *
    """)))
}

// Fails with 400 unless each of these names a style.
pub fn check_known(edit tx: Tx, ids: [Int]) {
  known = tx.all<Int>("select id from {access.styles()} where id = any({ids})")
  if ids.first_where(id => not known.has(id)) is some(unknown) {
    fail error.bad_request("There is no style {unknown}.", code: "unknown_style")
  }
}
