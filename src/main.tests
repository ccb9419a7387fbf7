// These tests run the real server beside an empty database, on a simulated network and clock.
import keys { FakeKeys }
import sql
import server/db { Schema }
import server/scenarios { anonymous }
import server/test_db

with scenarios

// The test database accepts any client, so its password is empty.
with Keys, KeyChecks = FakeKeys.with_keys([("DATABASE_URL", "".bytes)])

test "anyone can list the styles" {
  inserts: [Sql] = ["insert into style (name) values ('Moche'), ('Wari')"]
  test_db.run(main, database.Migrations.steps, inserts: inserts, () => {
    expect anonymous().get("/styles").text_at("items.1.name") == "Wari"
  })
}
