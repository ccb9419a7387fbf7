// Runs the real server beside an empty database, on a simulated network and clock. A file of tests
// that says `with main` gets these providers.
import keys { FakeKeys }
import sql
import server/db { Schema }
import server/scenarios
import server/test_db

pub const admin_token: Str = "the admin's token for tests"

with scenarios

// The test database accepts any client, so its password is empty.
with Keys, KeyChecks =
  FakeKeys.with_keys([("DATABASE_URL", "".bytes), ("ADMIN_TOKEN", admin_token.bytes)])

pub fn with_server(scene: fn()) { test_db.run(main, database.Migrations.steps, scene) }

// The database begins with the `stored` rows. If it has had only so many `migrations`, as under an
// older build, the server runs the rest.
pub fn with_stored(stored: [Sql], migrations: Int = database.Migrations.steps.size, scene: fn()) {
  test_db.run(main, database.Migrations.steps[..migrations], inserts: stored, scene)
}
