// A survey service that dates sites by their pottery under rival chronologies. Any number of copies
// can share the database.
import cores
import keys
import settings
import system
import server/config
import server/db { Db }
import server/http
import server/tables
import ./access { Role }
import ./accounts
import ./chronologies
import ./comparison_routes
import ./database
import ./dating_routes
import ./finds
import ./names
import ./options
import ./settlement_routes
import ./sites
import ./styles
import ./valley_routes

// Sites and finds have public columns, and `whole` is the way to the others: locations and notes.
// Only these two functions' routes take it, and each claims that its routes need a member's token.
claim never uses tables.Unowned.whole except [sites.add_member_routes, finds.add_member_routes]

fn add_routes(edit router: http.Router<Text>) {
  styles.add_routes(edit router)
  accounts.add_routes(edit router)
  sites.add_routes(edit router)
  sites.add_member_routes(edit router)
  finds.add_routes(edit router)
  finds.add_member_routes(edit router)
  chronologies.add_routes(edit router)
  dating_routes.add_routes(edit router)
  settlement_routes.add_routes(edit router)
  comparison_routes.add_routes(edit router)
  valley_routes.add_routes(edit router)
  router.health("/healthz", () => true)
}

const route_options: options.ByRoute = styles.route_options
  + sites.route_options
  + finds.route_options
  + chronologies.route_options
  + dating_routes.route_options
  + settlement_routes.route_options
  + comparison_routes.route_options
  + valley_routes.route_options

// HOSTS lists the names that the server answers to, and DATABASE_URL names the database.
fn main() {
  system.private_file_modes()
  host = settings.host("HOST") else "127.0.0.1"
  port = settings.port("PORT") else 8080
  admin_token = Keys.get("ADMIN_TOKEN") else fail config.invalid("ADMIN_TOKEN", "it isn't set")
  if not keys.has_min_size(admin_token, 16) {
    fail config.invalid("ADMIN_TOKEN", "it's under 16 bytes, so it could be guessed")
  }

  http_config = http.Config { max_body: 65_536, staff_role: Int(Role.admin) }

  // Check the settings first, since a migration can't be undone.
  http_config.validate(host)

  // Transactions behave as if they ran one at a time, across all copies of the server. So what a
  // handler has checked is still true when it commits.
  var opened = db.open_from_settings(db.all_serializable())
  opened.migrate<database.Migrations>()
  with Db = opened { db.transaction(tx => names.reserve_stored(edit tx)) }

  cores.each(config.core_count(port), _ => {
    with Db = opened {
      http.serve(
        host,
        port,
        http_config,
        request => access.sign_in(request, admin_token),
        http.json_errors,
        add_routes,
        order: options.RefuseUnknown { routes: route_options },
      )
    }
  })
}
