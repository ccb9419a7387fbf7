// A public route refuses an option that it doesn't take, and so never answers another question than
// the one that was asked. The library would ignore it.
import error
import url
import server/http

// These are the fields of each handler's query records. A route that isn't here takes none.
table taken_by(route: Str) -> [Str] {
  "/styles"                                  => ["after", "limit"]
  "/sites"                                   => ["after", "limit"]
  "/sites/:site_id/finds"                    => ["after", "limit"]
  "/chronologies"                            => ["after", "limit"]
  "/chronologies/:chronology_id/sites/:id"   => ["min_finds"]
  "/chronologies/:chronology_id/centuries/:century" => ["after", "limit"]
  "/chronologies/:chronology_id/years/:year" => ["after", "limit"]
  "/sites/:id/overlap/:other_id"             => ["chronology"]
  "/sites/:id/neighbors"                     => ["chronology", "within", "after", "limit"]
  "/sites/:id/abandonments"                  => ["chronology", "min_finds"]
  "/valley/centuries"                        => ["chronology", "min_years"]
  "/valley/centuries/:century"               => ["chronology", "min_years", "verdict", "after", "limit"]
  "/valley/abandonments"                     => ["chronology", "min_finds", "verdict", "after", "limit"]
  else                                       => []
}

// Fails with a 400 that names the first option which the route doesn't take.
fn check_taken(route: Str, target: Str) {
  query = target.cut('?').1 else return
  for option in url.parse_query(query) {
    if not taken_by(route).has(option.name) {
      refusal = error.bad_request("isn't an option of this route", code: "unknown_option")
      fail error.with_field(refusal, option.name)
    }
  }
}

// The library's usual order of refusals, with that check once the route is known.
pub data RefuseUnknown {}

pub RefuseUnknown is http.Order<Text> {
  fn answer(self, edit arrived: http.Arrived<Text>, steps: http.OrderSteps<Text>) -> http.Response {
    arrived.require_path()
    route = arrived.require_route()
    if not route.needs_caller {
      check_taken(arrived.pattern(route), arrived.request().target())
    }

    arrived.run(steps, route)
  }
}
