// These tests run the real server beside an empty database, on a simulated network and clock.
import keys { FakeKeys }
import tasks
import server/db { Schema }
import server/scenarios { anonymous }
import server/test_db
import ./scenes { add_style, admin, admin_token, field_worker, researcher }

with scenarios

// The test database accepts any client, so its password is empty.
with Keys, KeyChecks =
  FakeKeys.with_keys([("DATABASE_URL", "".bytes), ("ADMIN_TOKEN", admin_token.bytes)])

fn with_server(scene: fn()) { test_db.run(main, database.Migrations.steps, scene) }

// ## Accounts and styles

test "only an admin hands out tokens, and one that's replaced or revoked stops working" {
  with_server(() => {
    (ana, rosa) = (field_worker("ana"), researcher("rosa"))
    expect rosa.post("/accounts/2/token", "").status() == 403
    expect rosa.post("/accounts", `{"name":"eve","role":"admin"}`).status() == 403
    expect admin().get("/accounts").text_at("items.2.role") == "researcher"

    expect admin().post("/accounts/2/token", "").status() == 201
    expect admin().delete("/accounts/3/token").status() == 204
    for member in [ana, rosa] {
      expect member.post("/styles", `{"name":"Moche"}`).status() == 401
    }
  })
}

test "members name styles, and anyone can list them" {
  with_server(() => {
    _ = add_style(field_worker("ana"), "Moche")
    _ = add_style(researcher("rosa"), "Wari")
    expect anonymous().post("/styles", `{"name":"Inca"}`).status() == 401
    expect admin().post("/styles", `{"name":" Wari"}`).status() == 400
    expect anonymous().get("/styles").json_at("items")
      == `[{"id":1,"name":"Moche"},{"id":2,"name":"Wari"}]`
  })
}

test "when two members name the same style at once, it's added once" {
  with_server(() => {
    members = [field_worker("ana"), researcher("rosa")]
    bodies = [`{"name":"Moche"}`, `{"name":"MOCHE"}`]
    statuses = tasks.map_index(2, i => members[i].post("/styles", bodies[i]).status())
    expect statuses.sorted() == [201, 409]
  })
}
