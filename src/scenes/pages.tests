// How lists are cut into pages.
import server/scenarios { anonymous }
import ../main
import ./helpers/calls { field_worker, post_find }
import ./helpers/replies { column, is_bad_request, next_of }
import ./helpers/rows { execute }
import ./helpers/surveys {
  Chronology, Site, Survey, chimu, get_under, late_and_early_chimu, moche, salinar, valley, wari,
  with_survey,
}

with main

test "each list has its own size of page, and refuses a limit above that" {
  chronology = Chronology { id: 1, name: "A", spans: [(moche, 101, 300), (salinar, 401, 500)] }
  with_survey(Survey { chronologies: [chronology] }, () => {
    execute("""
      insert into site select n, 'Site ' || n, 0, 0, 0, 0, '' from generate_series(1, 201) n
      """)
    execute("""
      insert into find (site_id, style_id, recorded_by, notes)
      select site.id, style.id, 1, '' from site, style where style.name in ('Salinar', 'Moche')
      """)

    for (path, size) in [
      ("/sites?", 200),
      ("/sites/1/neighbors?chronology=1", 50),
      ("/chronologies/1/centuries/2?", 100),
      ("/chronologies/1/years/150?", 100),
      ("/valley/centuries/2?chronology=1", 100),
      ("/valley/abandonments?chronology=1", 100),
    ] {
      first = anonymous().get(path)
      expect first.int_at("items.size") == size and next_of(first) is not none
      expect anonymous().get("{path}&limit={size}").body == first.body
      expect is_bad_request(anonymous().get("{path}&limit={size + 1}"), "limit")
    }
  })
}

test "the valley's lists refuse a bad verdict or page" {
  with_survey(valley, () => {
    for query in ["verdict=maybe", "verdict=agreed&verdict=", "after=2", "limit=0"] {
      expect anonymous().get("/valley/centuries/3?{query}").status() == 400
      expect anonymous().get("/valley/abandonments?{query}").status() == 400
    }
  })
}

test "a page is full, however far apart the sites that it keeps are" {
  with_survey(valley, () => {
    // Those that get a disputed abandonment are on each side of where a batch of sites ends.
    execute("""
      insert into site select n, 'Site ' || n, 0, 0, 0, 0, '' from generate_series(6, 900) n
      """)

    ana = field_worker("ben")
    for site in [200, 201, 601, 602, 700] {
      for style in [wari, chimu] { expect post_find(ana, site, style).status() == 201 }
    }

    first = get_under(late_and_early_chimu, "/valley/abandonments", "verdict=disputed&limit=2")
    expect column(first, "items", "site.id") == ["2", "200"]
    rest = "verdict=disputed&after={first.text_at("next")}"
    second = get_under(late_and_early_chimu, "/valley/abandonments", "{rest}&limit=3")
    expect column(second, "items", "site.id") == ["201", "601", "602"]
      and next_of(second) is not none

    // No empty page follows a last one that's full.
    last = get_under(late_and_early_chimu, "/valley/abandonments", "{rest}&limit=4")
    expect column(last, "items", "site.id") == ["201", "601", "602", "700"]
      and next_of(last) is none
  })
}
