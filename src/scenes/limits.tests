// How much may be sent at once, and how often a summary may be asked for.
import server/scenarios { anonymous }
import ../main { with_server }
import ./helpers/calls {
  add_site, add_style, field_worker, post_find, publish, researcher, site_body,
}
import ./helpers/surveys { coast, valley, with_survey }

with main

test "names, notes, sources and lists of styles are accepted up to their limits, and no further" {
  with_server(() => {
    (ana, rosa) = (field_worker("ana"), researcher("rosa"))
    styles = List.filled_by(201, i => (add_style(ana, "Style {i}"), 1, 9))
    site = add_site(ana, "Pampa")
    for (over, status) in [(1, 400), (0, 201)] {
      expect ana.post("/sites", site_body("ñ".repeat(200 + over), 0, 0)).status() == status
      expect post_find(ana, site, 1, "ñ".repeat(5000 + over)).status() == status
      expect publish(rosa, "Wide", styles[..200 + over]).status() == status
      expect publish(rosa, "Cited", styles[..1], "ñ".repeat(2000 + over)).status() == status
    }
  })
}

test "one address can't ask for the valley's summary without end" {
  with_survey(coast, () => {
    for _ in 0..30 {
      expect anonymous().get("/chronologies/1/centuries").status() == 200
    }

    expect anonymous().get("/chronologies/1/centuries").status() == 429
  })
}

test "the valley's comparison and each chronology's summary share their 30 calls a minute" {
  with_survey(valley, () => {
    paths = ["/valley/centuries", "/chronologies/1/centuries"]
    for i in 0..30 { expect anonymous().get(paths[i % 2]).status() == 200 }
    for path in paths { expect anonymous().get(path).status() == 429 }
    for path in ["/valley/centuries/3", "/valley/abandonments"] {
      expect anonymous().get(path).status() == 200
    }
  })
}
