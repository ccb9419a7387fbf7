// Which sites are neighbors, and whether two sites are possible contemporaries.
import server/scenarios { anonymous }
import ../grid { Longitude }
import ../main { with_server }
import ./helpers/calls { add_site, field_worker }
import ./helpers/replies { column, is_bad_request, refusal, site_names, words }
import ./helpers/surveys { cerro, coast, pampa, with_survey }

with main

test "neighbors are listed with whether their overlap depends on the chronology" {
  with_survey(coast, () => {
    around_pampa = anonymous().get("/sites/{pampa.id}/neighbors")
    expect site_names(around_pampa) == "Huaca Cerro Playa"
    expect words(around_pampa, "items", "verdict") == "agreed disputed rejected"
    expect around_pampa.json_at("items.1.readings")
      == `[{"chronology_id":1,"answer":"yes","years":[{"first":751,"last":800}]},`
        + `{"chronology_id":2,"answer":"no","years":[]}]`
    expect anonymous().get("/sites/{pampa.id}/overlap/{cerro.id}").body
      == around_pampa.json_at("items.1")

    expect site_names(anonymous().get("/sites/{pampa.id}/neighbors?within=0")) == "Huaca"
    expect anonymous().get("/sites/{pampa.id}/neighbors?within=2").int_at("items.size") == 4
    expect anonymous().get("/sites/{pampa.id}/overlap/{pampa.id}").status() == 400
    for path in ["99/neighbors", "99/overlap/2", "2/overlap/99"] {
      expect anonymous().get("/sites/{path}").status() == 404
    }
  })
}

test "a site that's far to the east or west isn't a neighbor" {
  with_server(() => {
    ana = field_worker("ana")
    longitudes: [Longitude] = [-78.99, -78.94, -78.89, -79.01, -79.06]
    for i, longitude in longitudes { _ = add_site(ana, "Site {i}", longitude: longitude) }

    neighbors = anonymous().get("/sites/1/neighbors")
    expect column(neighbors, "items", "site.id") == ["2", "4"]
    expect neighbors.text_at("items.0.verdict") == "unknown"
  })
}

test "sites on each side of longitude 180 are neighbors only the long way around" {
  with_server(() => {
    ana = field_worker("ana")
    east = add_site(ana, "East", 0, 179.99)
    _ = add_site(ana, "West", 0, -179.99)
    for (query, names) in [
      ("", ""),
      ("within=7198", ""),
      ("within=7199", "West"),
      ("within=7200", "West"),
    ] {
      expect site_names(anonymous().get("/sites/{east}/neighbors?{query}")) == names
    }

    for cells in [7201, -1] {
      expect is_bad_request(anonymous().get("/sites/{east}/neighbors?within={cells}"), "within")
    }
  })
}

test "a site isn't compared with itself, even if there's no such site" {
  with_server(() => expect refusal(anonymous().get("/sites/99/overlap/99")) == "400 same_site")
}
