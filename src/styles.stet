// The pottery styles that finds and chronologies both refer to.
import json { Json }
import sql { Row }
import server/db { Page }
import server/http { Anyone }
import server/owned
import server/verbs { Verbs }
import ./access

pub fn add_routes(edit router: http.Router<Text>) { router.read("GET /styles", list_styles) }

data Style is Json, Row { id: Int, name: Text }

fn list_styles(_: Anyone, paging: owned.Wanted<200>) -> Page<Style> {
  db.page<Style>(access.styles(), "id", paging.page())
}
