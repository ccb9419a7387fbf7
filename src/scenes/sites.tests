// Entering, correcting and removing sites.
import random
import sql
import tasks
import server/scenarios { anonymous }
import ../grid { Latitude, Longitude }
import ../main { with_server, with_stored }
import ./helpers/calls {
  add_site, add_style, field_worker, post_find, researcher, site_body, site_body_without_notes,
}
import ./helpers/rows { database_refuses }

with main

test "the public sees a site's area, and members see its location and notes" {
  with_server(() => {
    body = site_body("Huaca Alta", -8.134912, -78.990817, "Behind the school")
    expect field_worker("ana").post("/sites", body).status() == 201

    shown = `{"id":1,"name":"Huaca Alta","area":`
      + `{"south":-8.15,"west":-79.00,"north":-8.10,"east":-78.95}}`
    expect anonymous().get("/sites/1").body == shown
    expect anonymous().get("/sites").json_at("items.0") == shown
    expect anonymous().get("/sites/1/record").status() == 401

    record = researcher("rosa").get("/sites/1/record")
    expect record.json_at("location") == `{"latitude":-8.134912,"longitude":-78.990817}`
    expect record.text_at("notes") == "Behind the school"
    expect record.header("cache-control").contains("no-store")
  })
}

test "a field worker corrects a site, and its area follows" {
  with_server(() => {
    ana = field_worker("ana")
    (id, other_id) = (add_site(ana, "Huaca Alta"), add_site(ana, "Pampa"))
    moved = site_body("Huaca Baja", -8.01, -78.5)
    expect researcher("rosa").put("/sites/{id}", moved).status() == 403
    expect ana.put("/sites/{id}", moved).status() == 200
    expect anonymous().get("/sites/{id}").json_at("area")
      == `{"south":-8.05,"west":-78.50,"north":-8.00,"east":-78.45}`

    expect ana.put("/sites/{other_id}", moved).status() == 409
    expect ana.post("/sites", moved).status() == 409
    expect ana.post("/sites", moved.replace("Baja", "BAJA")).status() == 409
    expect ana.put("/sites/99", moved).status() == 404
    expect ana.post("/sites", moved.replace("-8.01", "-98.01")).status() == 400

    expect ana.delete("/sites/{other_id}").status() == 204
    expect anonymous().get("/sites/{other_id}").status() == 404
  })
}

test "a correction replaces a site's name, location and notes, and no other site's" {
  with_server(() => {
    ana = field_worker("ana")
    _ = ana.post("/sites", site_body("Huaca", -8.13, -78.99, "Behind the school"))
    other = ana.post("/sites", site_body("Pampa", -8.14, -78.98, "By the road"))
    expect ana.put("/sites/1", site_body("Cerro", -8.12, -78.97)).status() == 200
    expect ana.get("/sites/1/record").body
      == `{"id":1,"name":"Cerro","location":{"latitude":-8.120000,"longitude":-78.970000},"notes":""}`
    expect ana.get("/sites/2/record").body == other.body
  })
}

// ## Notes

test "a correction that leaves the notes out keeps them, and empty notes clear them" {
  with_server(() => {
    (ana, notes) = (field_worker("ana"), "Looted on the north side")
    _ = ana.post("/sites", site_body("Huaca", -8.13, -78.99, notes))
    corrected = ana.put("/sites/1", site_body_without_notes("Cerro", -8.12, -78.97))
    expect corrected.text_at("name") == "Cerro" and corrected.text_at("notes") == notes
    expect ana.get("/sites/1/record").body == corrected.body

    cleared = site_body("Cerro", -8.12, -78.97, notes: "")
    expect ana.put("/sites/1", cleared.replace(`""`, "null")).status() == 400
    expect ana.put("/sites/1", cleared).text_at("notes") == ""
    expect ana.get("/sites/1/record").text_at("notes") == ""
  })
}

type SiteWork = correct_with_notes | correct_without_notes | add_find

test "whatever is done to two sites, each has the last notes that were accepted for it" (
  seed: u64,
) {
  set_time_limit(5m)
  with_server(() => {
    ana = field_worker("ana")
    style = add_style(ana, "Moche")
    site_names: [Str] = ["Huaca", "Pampa", "Cerro"]
    var rng = random.new(seed), notes_by_site = Map<Int, Text>()
    notes_by_site[ana.post("/sites", site_body("Huaca", 0, 0, "Looted")).int_at("id")] = "Looted"
    notes_by_site[ana.post("/sites", site_body_without_notes("Pampa", 0, 0)).int_at("id")] = ""

    for step in 0..12 {
      // The other site may have this name, and then a correction is refused.
      (id, name) = (rng.between(1, 2), site_names[rng.below(site_names.size)])
      notes = if rng.below(4) == 0 { "" } else { "Visit {step}" }
      match SiteWork.all[rng.below(SiteWork.all.size)] {
        :correct_with_notes => {
          reply = ana.put("/sites/{id}", site_body(name, 1, 1, notes))
          if reply.status() == 200 { notes_by_site[id] = notes }
        }
        :correct_without_notes => _ = ana.put("/sites/{id}", site_body_without_notes(name, 2, 2))
        :add_find => _ = post_find(ana, id, style, notes)
      }

      for site, expected in notes_by_site {
        expect ana.get("/sites/{site}/record").text_at("notes") == expected
      }
    }
  })
}

test "a correction without notes doesn't undo notes that are sent at the same time" {
  with_server(() => {
    workers = [field_worker("ana"), field_worker("ben")]
    _ = workers[0].post("/sites", site_body("Huaca", 0, 0, "Intact"))
    bodies = [site_body("Huaca", 0, 0, "Looted"), site_body_without_notes("Huaca", 1, 1)]
    statuses = simulate(
      only: [],
      () => tasks.map_index(2, i => workers[i].put("/sites/1", bodies[i]).status()),
    )
    expect statuses == [200, 200]
    expect workers[0].get("/sites/1/record").text_at("notes") == "Looted"
  })
}

// ## Cells

test "the database refuses a site whose cell isn't the one that its location is in" {
  with_server(() => {
    _ = add_site(field_worker("ana"), "Huaca", -8.13, -78.99)
    expect database_refuses("update site set latitude = -8.1")
    expect database_refuses("update site set longitude = -79.000001")
    expect database_refuses("update site set cell_row = cell_row + 1")
    expect database_refuses("update site set cell_column = cell_column - 1")
    expect not database_refuses("update site set latitude = -8.100001, longitude = -79")
  })
}

test "the server and the database agree on the cell at its edges, and at the ends of the earth" {
  with_server(() => {
    ana = field_worker("ana")
    id = add_site(ana, "Huaca")
    corners: [(Latitude, Longitude)] = [
      (-90, -180),
      (89.999999, 179.999999),
      (0, 0),
      (-0.000001, -0.000001),
      (0.049999, 0.05),
      (-8.15, -78.950001),
    ]

    for (latitude, longitude) in corners {
      expect ana.put("/sites/{id}", site_body("Huaca", latitude, longitude)).status() == 200
    }
  })
}

test "sites that were stored before cells were checked are kept" {
  site: Sql = "insert into site values (1, 'Huaca', -163, -1580, -8.134912, -78.990817, '')"
  with_stored([site], migrations: 11, () => {
    expect anonymous().get("/sites/1").json_at("area.west") == "-79.00"
    expect database_refuses("update site set longitude = -78.5")
  })
}
