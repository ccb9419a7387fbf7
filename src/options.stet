// A public route refuses an option that it doesn't take, and so never answers another question than
// the one that was asked. The library would ignore it.
import error
import format
import url
import server/http
import server/owned

// Public routes' paths, each with the options that it takes. A route that isn't listed takes none.
pub type ByRoute = List<(Text, List<Text>)>

// The options that a handler reads by taking that record.
pub fn read_by<T: http.Query>() -> List<Text> {
  fields = format.names_of<T, http.InQuery>() catch _ { panic("a query is a record") }
  fields.map(name => "{name}")
}

// They're the same for every size of page.
pub const for_paging: List<Text> = read_by<owned.Wanted<1>>()

// The library's usual order of refusals, with a check of the options once the route is known.
pub data RefuseUnknown { routes: ByRoute }

pub RefuseUnknown is http.Order<Text> {
  fn answer(self, edit arrived: http.Arrived<Text>, steps: http.OrderSteps<Text>) -> http.Response {
    arrived.require_path()
    route = arrived.require_route()
    if not route.needs_caller {
      @check_taken(arrived.pattern(route), arrived.request().target())
    }

    arrived.run(steps, route)
  }
}

// Fails with a 400 that names the first option which the route doesn't take.
fn RefuseUnknown.check_taken(self, route: Str, target: Str) {
  query = target.cut('?').1 else return
  for option in url.parse_query(query) {
    if not @routes.any(((path, taken)) => path == route and taken.has(option.name)) {
      refusal = error.bad_request("isn't an option of this route", code: "unknown_option")
      fail error.with_field(refusal, option.name)
    }
  }
}
