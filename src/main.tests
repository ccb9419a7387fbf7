// These tests run the real server beside an empty database, on a simulated network and clock.
import server/access_test { Customer }
import server/scenarios { Reply, anonymous }
import server/test_db
import server/two_worlds
import ./fieldwork
import ./scenes/helpers/calls {
  add_site, add_style, admin, enter_strays, field_worker, post_find, publish, publish_a_to_c,
  researcher, site_body,
}
import ./scenes/helpers/replies { column, entries, pairs, refuses_option }

with main

// `letters` names the chronologies to compare, as in "AB".
fn get_under(letters: Str, path: Str, query: Str = "") -> Reply {
  chosen = letters.bytes.map(letter => "chronology={letter - 'A' + 1}").join("&")
  anonymous().get("{path}?{chosen}&{query}")
}

// ## Stray finds

fn with_strays(scene: fn()) {
  with_server(() => {
    enter_strays()
    publish_a_to_c()
    scene()
  })
}

fn pampa_under_a(query: Str) -> Reply { anonymous().get("/chronologies/1/sites/1?{query}") }

// A dated site in a line: its periods, its gaps and its stray finds.
fn timeline(site: Reply) -> Text {
  (periods, gaps) = (pairs(site, "periods", "first", "last"), pairs(site, "gaps", "first", "last"))
  "[{periods}] [{gaps}] {site.int_at("stray_finds")}"
}

test "a style with too few finds at a site adds nothing to its periods" {
  with_strays(() => {
    expect timeline(pampa_under_a("")) == "[-50 50, 201 300] [51 200] 0"
    expect pampa_under_a("min_finds=1").body == pampa_under_a("").body
    expect timeline(pampa_under_a("min_finds=2")) == "[201 300] [] 2"
    expect timeline(pampa_under_a("min_finds=3")) == "[201 300] [] 2"
    expect timeline(pampa_under_a("min_finds=4")) == "[] [] 5"
  })
}

test "strays are still counted, listed and weighed" {
  with_strays(() => {
    for query in ["", "min_finds=2", "min_finds=3", "min_finds=4"] {
      pampa = pampa_under_a(query)
      expect pampa.int_at("finds") == 5 and pampa.int_at("undated_finds") == 1
      expect pairs(pampa, "styles", "style_id", "finds") == "1 1, 2 3, 5 1"
      expect pairs(pampa, "centuries", "century", "weight")
        == "-1 0.500000, 1 0.500000, 2 0.000000, 3 3.000000"
    }
  })
}

// Enters Huaca as site 3, with one find of Gallinazo between two each of Salinar and Wari.
fn enter_huaca() {
  ben = field_worker("ben")
  huaca = add_site(ben, "Huaca")
  for style in [1, 1, 2, 4, 4] { expect post_find(ben, huaca, style).status() == 201 }
}

test "a stray's years between two periods are in neither a period nor a gap" {
  with_strays(() => {
    enter_huaca()
    expect timeline(anonymous().get("/chronologies/1/sites/3?min_finds=2"))
      == "[-50 50, 601 700] [51 200, 301 600] 1"
  })
}

fn without_single_finds(site_id: Int) -> Reply {
  get_under("AB", "/sites/{site_id}/abandonments", "min_finds=2")
}

test "an abandonment that rests on a stray isn't listed" {
  with_strays(() => {
    pampa = without_single_finds(1)
    expect entries(pampa).is_empty() and pampa.json_at("empty_under_all") == "[]"
    expect pampa.int_at("ignored_finds") == 1 and pampa.int_at("stray_finds") == 2
  })
}

test "a stray is in neither group of an abandonment that's left" {
  with_strays(() => {
    whole = get_under("AB", "/sites/2/abandonments")
    expect entries(whole) == ["[1] [3,4] agreed: yes yes", "[1,3] [4] disputed: yes no"]
    expect whole.int_at("stray_finds") == 0
    expect get_under("AB", "/sites/2/abandonments", "min_finds=1").body == whole.body

    cerro = without_single_finds(2)
    expect entries(cerro) == ["[3] [4] disputed: yes no"]
    expect column(cerro, "abandonments.0.readings", "years") == [`[{"first":500,"last":600}]`, "[]"]
    expect cerro.json_at("empty_under_all") == "[]"
    expect cerro.int_at("ignored_finds") == 0 and cerro.int_at("stray_finds") == 1
  })
}

test "the valley's list and its verdicts go by the abandonments that are left" {
  with_strays(() => {
    listed = get_under("AB", "/valley/abandonments", "min_finds=2")
    expect listed.json_at("items") == "[{without_single_finds(2).body}]"
    for query in ["min_finds=2&verdict=agreed", "min_finds=3"] {
      expect get_under("AB", "/valley/abandonments", query).json_at("items") == "[]"
    }
  })
}

test "a style stops being a stray at the site where enough of it is found" {
  with_strays(() => {
    cerro = without_single_finds(2)
    expect post_find(field_worker("ben"), 1, 1).status() == 201

    pampa = without_single_finds(1)
    expect entries(pampa) == ["[1] [2] agreed: yes yes"]
    expect pampa.json_at("empty_under_all") == `[{"first":51,"last":200}]`
    expect pampa.int_at("stray_finds") == 1
    expect without_single_finds(2).body == cerro.body
  })
}

test "no abandonment has a year that a stray could date from" {
  with_strays(() => {
    enter_huaca()
    huaca = without_single_finds(3)
    expect entries(huaca) == ["[1] [4] agreed: yes yes"]
    expect pairs(huaca, "abandonments.0.readings.0.years", "first", "last") == "51 200, 301 600"
    expect pairs(huaca, "abandonments.0.readings.1.years", "first", "last") == "1 200, 251 430"
    expect pairs(huaca, "empty_under_all", "first", "last") == "51 200, 301 430"
  })
}

test "no other route takes min_finds" {
  with_strays(() => {
    for path in [
      "/chronologies/1/finds/1",
      "/chronologies/1/centuries",
      "/chronologies/1/centuries/1",
      "/chronologies/1/years/1",
      "/sites/1/overlap/2",
      "/sites/1/neighbors",
      "/valley/centuries",
      "/valley/centuries/1",
    ] {
      plain = anonymous().get(path)
      expect plain.status() == 200 and not plain.contains("stray_finds")
      for value in ["2", "two"] {
        expect refuses_option("{path}?min_finds={value}", "min_finds")
      }
    }
  })
}

test "min_finds is from 1 to 1000" {
  with_strays(() => {
    for path in ["/chronologies/1/sites/1", "/sites/1/abandonments", "/valley/abandonments"] {
      expect anonymous().get("{path}?min_finds=1000").status() == 200
      for bad in ["0", "1001", "two", "-1", "1.5", "", "2&min_finds=3"] {
        expect anonymous().get("{path}?min_finds={bad}").status() == 400
      }
    }
  })
}

// ## Against a model

test "as a survey changes, the public routes give a plain model's answers" (seed: u64) {
  set_time_limit(5m)
  with_server(() => {
    var work = fieldwork.begin(seed)
    for _ in 0..3 {
      work.carry_on()
      work.check_evidence()
      work.check_dating()
      work.check_comparisons()
    }
  })
}

test "as a survey changes, the whole valley's routes give a plain model's answers" (seed: u64) {
  set_time_limit(5m)
  with_server(() => {
    var work = fieldwork.begin(seed)
    for _ in 0..2 {
      work.carry_on()
      work.check_valley()
    }
  })
}

test "as finds are added, the routes that set strays aside give a plain model's answers" (
  seed: u64,
) {
  set_time_limit(5m)
  with_server(() => {
    var work = fieldwork.begin(seed)
    for _ in 0..2 {
      work.add_finds(14)
      work.check_dating()
      work.check_strays()
    }
  })
}

// ## Who may see and do what
// These find each route by themselves, including any that's added later.

test "the public can't tell which corner of its cell a site is in, or what its notes say" {
  set_time_limit(5m)
  two_worlds.run(with_server, worlds => {
    ana = field_worker("ana")
    (huaca, pampa) = (add_site(ana, "Huaca"), add_site(ana, "Pampa"))
    moche = add_style(ana, "Moche")
    _ = post_find(ana, huaca, moche)
    _ = publish(researcher("rosa"), "Long", [(moche, 1, 200)])

    _ = worlds.secretly_either(
      owner: ana,
      outsiders: [anonymous()],
      () => {
        _ = post_find(ana, pampa, moche, "Under the cross")
        ana.put("/sites/{pampa}", site_body("Pampa", -8.15, -79, "By the road"))
      },
      () => {
        _ = post_find(ana, pampa, moche, "In the looter's pit")
        ana.put("/sites/{pampa}", site_body("Pampa", -8.100001, -78.950001, "Across the river"))
      },
    )

    worlds.also_get([
      "/sites/{huaca}/neighbors?within=0",
      "/sites/{huaca}/overlap/{pampa}",
      "/chronologies/1/centuries/2",
      "/chronologies/1/years/150",
      "/valley/centuries/2",
    ])
  })
}

fn set_up_team(name: Str) -> Customer {
  (worker, author) = (field_worker(name), researcher("Dr {name}"))
  (early, late) = (add_style(worker, "Early {name}"), add_style(author, "Late {name}"))
  (site, neighbor) = (add_site(worker, "Huaca {name}"), add_site(worker, "Pampa {name}"))
  _ = add_site(worker, "Empty {name}")
  for (site_id, style) in [(site, early), (site, late), (neighbor, late)] {
    _ = post_find(worker, site_id, style, "Found by {name}")
  }

  id = publish(author, name, [(early, 1, 100), (late, 301, 400)]).int_at("id")
  for path in [
    "/sites/{site}/overlap/{neighbor}",
    "/chronologies/{id}/centuries/1",
    "/chronologies/{id}/years/1",
    "/valley/centuries/1",
  ] {
    _ = worker.get(path)
  }

  Customer {
    people: [worker, author],
    staff: [admin()],
    staff_only: ["/accounts/*"],
    never_changes: [
      ([author], "select * from site"),
      ([author], "select * from find"),
      ([worker], "select * from chronology"),
      ([worker], "select * from style_span"),
    ],
  }
}

// All members share one survey, so this is about their roles.
test "no route lets a member do another role's work" {
  set_time_limit(5m)
  access_test.run(with_server, set_up_team, read_rows: test_db.rows, except: [
    :shared("/*"),

    // The names of styles, sites and chronologies are public. Any other route has to hide them.
    :shared_reply("GET /styles"),
    :shared_reply("GET /sites"),
    :shared_reply("GET /sites/:id"),
    :shared_reply("GET /sites/:id/neighbors"),
    :shared_reply("GET /sites/:id/overlap/:other_id"),
    :shared_reply("GET /sites/:id/abandonments"),
    :shared_reply("GET /valley/centuries/:century"),
    :shared_reply("GET /valley/abandonments"),
    :shared_reply("GET /chronologies"),
    :shared_reply("GET /chronologies/:id"),
    :shared_reply("GET /chronologies/:chronology_id/sites/:id"),
    :shared_reply("GET /chronologies/:chronology_id/centuries/:century"),
    :shared_reply("GET /chronologies/:chronology_id/years/:year"),
  ])
}
