// These scenes are about all of the routes at once. Those about one rule are in scenes/.
import server/access_test { Customer }
import server/scenarios { anonymous }
import server/test_db
import server/two_worlds
import ./fieldwork
import ./scenes/helpers/calls {
  add_site, add_style, admin, field_worker, post_find, publish, researcher, site_body,
}

with main

// ## Against a model

test "as a survey changes, the public routes give a plain model's answers" (seed: u64) {
  set_time_limit(5m)
  with_server(() => {
    var work = fieldwork.begin(seed)
    for _ in 0..3 {
      work.carry_on()
      work.check_evidence()
      work.check_dating()
      work.check_overlaps()
      work.check_abandonments(highest_min_finds: 1)
    }
  })
}

test "as a survey changes, the valley's centuries give a plain model's answers" (seed: u64) {
  set_time_limit(5m)
  with_server(() => {
    var work = fieldwork.begin(seed)
    for _ in 0..2 {
      work.carry_on()
      work.check_centuries()
    }
  })
}

test "as finds are added, the routes that set strays aside give a plain model's answers" (
  seed: u64,
) {
  set_time_limit(5m)
  with_server(() => {
    var work = fieldwork.begin(seed)
    for _ in 0..2 {
      work.add_finds(14)
      work.check_dating()
      work.check_abandonments(highest_min_finds: 3)
    }
  })
}

// ## Who may see and do what
// These find each route by themselves, including any that's added later.

test "the public can't tell which corner of its cell a site is in, or what its notes say" {
  set_time_limit(5m)
  two_worlds.run(with_server, worlds => {
    ana = field_worker("ana")
    (huaca, pampa) = (add_site(ana, "Huaca"), add_site(ana, "Pampa"))
    moche = add_style(ana, "Moche")
    _ = post_find(ana, huaca, moche)
    _ = publish(researcher("rosa"), "Long", [(moche, 1, 200)])

    _ = worlds.secretly_either(
      owner: ana,
      outsiders: [anonymous()],
      () => {
        _ = post_find(ana, pampa, moche, "Under the cross")
        ana.put("/sites/{pampa}", site_body("Pampa", -8.15, -79, "By the road"))
      },
      () => {
        _ = post_find(ana, pampa, moche, "In the looter's pit")
        ana.put("/sites/{pampa}", site_body("Pampa", -8.100001, -78.950001, "Across the river"))
      },
    )

    worlds.also_get([
      "/sites/{huaca}/neighbors?within=0",
      "/sites/{huaca}/overlap/{pampa}",
      "/chronologies/1/centuries/2",
      "/chronologies/1/years/150",
      "/valley/centuries/2",
    ])
  })
}

fn set_up_team(name: Str) -> Customer {
  (worker, author) = (field_worker(name), researcher("Dr {name}"))
  (early, late) = (add_style(worker, "Early {name}"), add_style(author, "Late {name}"))
  (site, neighbor) = (add_site(worker, "Huaca {name}"), add_site(worker, "Pampa {name}"))
  _ = add_site(worker, "Empty {name}")
  for (site_id, style) in [(site, early), (site, late), (neighbor, late)] {
    _ = post_find(worker, site_id, style, "Found by {name}")
  }

  id = publish(author, name, [(early, 1, 100), (late, 301, 400)]).int_at("id")
  for path in [
    "/sites/{site}/overlap/{neighbor}",
    "/chronologies/{id}/centuries/1",
    "/chronologies/{id}/years/1",
    "/valley/centuries/1",
  ] {
    _ = worker.get(path)
  }

  Customer {
    people: [worker, author],
    staff: [admin()],
    staff_only: ["/accounts/*"],
    never_changes: [
      ([author], "select * from site"),
      ([author], "select * from find"),
      ([worker], "select * from chronology"),
      ([worker], "select * from style_span"),
    ],
  }
}

// All members share one survey, so this is about their roles.
test "no route lets a member do another role's work" {
  set_time_limit(5m)
  access_test.run(with_server, set_up_team, read_rows: test_db.rows, except: [
    :shared("/*"),

    // The names of styles, sites and chronologies are public. Any other route has to hide them.
    :shared_reply("GET /styles"),
    :shared_reply("GET /sites"),
    :shared_reply("GET /sites/:id"),
    :shared_reply("GET /sites/:id/neighbors"),
    :shared_reply("GET /sites/:id/overlap/:other_id"),
    :shared_reply("GET /sites/:id/abandonments"),
    :shared_reply("GET /valley/centuries/:century"),
    :shared_reply("GET /valley/abandonments"),
    :shared_reply("GET /chronologies"),
    :shared_reply("GET /chronologies/:id"),
    :shared_reply("GET /chronologies/:chronology_id/sites/:id"),
    :shared_reply("GET /chronologies/:chronology_id/centuries/:century"),
    :shared_reply("GET /chronologies/:chronology_id/years/:year"),
  ])
}
