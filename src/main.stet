// A survey service that dates sites by their pottery under rival chronologies. Any number of copies
// can share the database.
import cores
import settings
import system
import server/auth
import server/config
import server/db { Db }
import server/http
import ./database
import ./styles

fn add_routes(edit router: http.Router<Text>) {
  styles.add_routes(edit router)
  router.health("/healthz", () => true)
}

// HOSTS lists the names that the server answers to, and DATABASE_URL names the database.
fn main() {
  system.private_file_modes()
  host = settings.host("HOST") else "127.0.0.1"
  port = settings.port("PORT") else 8080
  http_config = http.Config { max_body: 65_536 }

  // Check the settings first, since a migration can't be undone.
  http_config.validate(host)

  // Transactions behave as if they ran one at a time, across all copies of the server. So what a
  // handler has checked is still true when it commits.
  var opened = db.open_from_settings(db.all_serializable())
  opened.migrate<database.Migrations>()

  cores.each(config.core_count(port), _ => {
    with Db = opened {
      http.serve(
        host,
        port,
        http_config,
        _ => auth.by_hash(none, _ => :unknown),
        http.json_errors,
        add_routes,
      )
    }
  })
}
