// Calls the running server, to add members and to enter what they find and publish.
import json { Json }
import server/scenarios { Reply, TestClient, as_user }
import ../../grid { Latitude, Location, Longitude }
import ../../main { admin_token }

pub fn with_token(name: Str, token: Str) -> TestClient {
  as_user(name).with_header("authorization", "Bearer {token}")
}

pub fn admin() -> TestClient { with_token("admin", admin_token) }

fn add_member(name: Str, role: Str) -> TestClient {
  body = json.object().put("name", name).put("role", role).finish()
  id = admin().post("/accounts", body).int_at("id")
  with_token(name, admin().post("/accounts/{id}/token", "").text_at("token"))
}

pub fn field_worker(name: Str) -> TestClient { add_member(name, "field_worker") }
pub fn researcher(name: Str) -> TestClient { add_member(name, "researcher") }

pub fn add_style(member: TestClient, name: Str) -> Int {
  member.post("/styles", json.object().put("name", name).finish()).int_at("id")
}

pub fn post_style(name: Str) -> Reply {
  admin().post("/styles", json.object().put("name", name).finish())
}

pub fn site_body(name: Str, latitude: Latitude, longitude: Longitude, notes: Str = "") -> Text {
  location = Location { latitude, longitude }
  json.object().put("name", name).put("location", location).put("notes", notes).finish()
}

pub fn site_body_without_notes(name: Str, latitude: Latitude, longitude: Longitude) -> Text {
  json.object().put("name", name).put("location", Location { latitude, longitude }).finish()
}

pub fn add_site(
  worker: TestClient,
  name: Str,
  latitude: Latitude = -8.134912,
  longitude: Longitude = -78.990817,
) -> Int {
  worker.post("/sites", site_body(name, latitude, longitude)).int_at("id")
}

pub fn post_find(worker: TestClient, site_id: Int, style_id: Int, notes: Str = "") -> Reply {
  body = json.object().put("style_id", style_id).put("notes", notes).finish()
  worker.post("/sites/{site_id}/finds", body)
}

// These aren't the server's own types, so that a test can send years that it refuses.
data Years is Json { first: Int, last: Int }
data StyleYears is Json { style_id: Int, years: Years }

// Each style is its id, its first year and its last.
pub fn publish(
  author: TestClient,
  name: Str,
  styles: [(Int, Int, Int)],
  source: Str = "",
) -> Reply {
  dated =
    styles.map(((style_id, first, last)) => StyleYears { style_id, years: Years { first, last } })
  body = json.object().put("name", name).put("source", source).put("styles", dated).finish()
  author.post("/chronologies", body)
}

// Sends a text as each kind of name. The replies are for a style, a chronology, a new site, and
// then site 1, once the new one is removed. Style 1 has to exist too.
pub fn send_as_each_name(worker: TestClient, author: TestClient, name: Str) -> List<Reply> {
  added = worker.post("/sites", site_body(name, 0, 0))
  if added.status() == 201 {
    expect worker.delete("/sites/{added.int_at("id")}").status() == 204
  }

  renamed = worker.put("/sites/1", site_body(name, 0, 0))
  [post_style(name), publish(author, name, [(1, 1, 9)]), added, renamed]
}
