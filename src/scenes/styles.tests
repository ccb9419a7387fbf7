// Adding and listing styles. Which names they may have is in names.tests.
import tasks
import server/scenarios { anonymous }
import ../main { with_server }
import ./helpers/calls { add_style, admin, field_worker, researcher }

with main

test "members name styles, and anyone can list them" {
  with_server(() => {
    _ = add_style(field_worker("ana"), "Moche")
    _ = add_style(researcher("rosa"), "Wari")
    expect anonymous().post("/styles", `{"name":"Inca"}`).status() == 401
    expect admin().post("/styles", `{"name":" Wari"}`).status() == 400
    expect anonymous().get("/styles").json_at("items")
      == `[{"id":1,"name":"Moche"},{"id":2,"name":"Wari"}]`
  })
}

test "when two members name the same style at once, it's added once" {
  with_server(() => {
    members = [field_worker("ana"), researcher("rosa")]
    bodies = [`{"name":"Moche"}`, `{"name":"MOCHE"}`]
    statuses = tasks.map_index(2, i => members[i].post("/styles", bodies[i]).status())
    expect statuses.sorted() == [201, 409]
  })
}
