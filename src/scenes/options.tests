// A public route refuses an option that it doesn't take.
import server/scenarios { anonymous }
import ../main
import ./helpers/calls { admin, field_worker, post_find }
import ./helpers/replies { refuses_option, site_names }
import ./helpers/surveys { empty_site, get_under, late_and_early_chimu, moche, valley, with_survey }

with main

test "an option that's misspelled, or is another route's, is refused by name" {
  with_survey(valley, () => {
    expect refuses_option("/sites/1/abandonments?chronology_id=1", "chronology_id")
    expect refuses_option("/sites/1/abandonments?verdict=disputed", "verdict")
    expect refuses_option("/valley/abandonments?min_find=2", "min_find")
    expect refuses_option("/sites/1/overlap/2?min_finds=2", "min_finds")
    expect refuses_option("/valley/centuries?limit=5", "limit")
    expect refuses_option("/sites?name=Early", "name")

    // With Moche, Empty is agreed in century 3 too, so there's a second page.
    expect post_find(field_worker("ben"), empty_site.id, moche).status() == 201
    query = "min_years=2&verdict=agreed&verdict=unopposed&limit=1"
    next = get_under(late_and_early_chimu, "/valley/centuries/3", query).text_at("next")
    expect site_names(
      get_under(late_and_early_chimu, "/valley/centuries/3", "{query}&after={next}")
    ) == "Empty"
  })
}

// Each route that README.md lists for anyone, with the options that it gives it.
const options_by_path: [(Str, Str)] = [
  ("/styles", "after limit"),
  ("/sites", "after limit"),
  ("/sites/1", ""),
  ("/sites/1/finds", "after limit"),
  ("/chronologies", "after limit"),
  ("/chronologies/1", ""),
  ("/chronologies/1/finds/1", ""),
  ("/chronologies/1/sites/1", "min_finds"),
  ("/chronologies/1/centuries", ""),
  ("/chronologies/1/centuries/3", "after limit"),
  ("/chronologies/1/years/300", "after limit"),
  ("/sites/1/overlap/2", "chronology"),
  ("/sites/1/neighbors", "chronology within after limit"),
  ("/sites/1/abandonments", "chronology min_finds"),
  ("/valley/centuries", "chronology min_years"),
  ("/valley/centuries/3", "chronology min_years verdict after limit"),
  ("/valley/abandonments", "chronology min_finds verdict after limit"),
]

test "no public route ignores an option: it reads its own, and refuses any other" {
  with_survey(valley, () => {
    known = Set.of(options_by_path.flat_map(((_, taken)) => taken.words().map(word => "{word}")))
    for (path, taken) in options_by_path {
      for name in known {
        for option in [name, "{name}s", "{name}[]", name.upper_ascii(), "{name[1..]}"] {
          // No option can have this value, so a route that reads it says so.
          target = "{path}?{option}=x"
          expect anonymous().get(target).status() == 400
          expect refuses_option(target, option) != taken.words().has(option)
        }
      }
    }
  })
}

test "the first unknown option is named, however it's written and whatever else is wrong" {
  with_survey(valley, () => {
    for query in ["b=1&a=1", "limit=1&b", "&&b=&", "%62=1", "limit=0&b=1", "b=%ff&b=2"] {
      expect refuses_option("/sites?{query}", "b")
    }

    expect refuses_option("/sites/99?id=1", "id")
    expect admin().get("/sites?b=1").status() == 400
    expect anonymous().call("HEAD", "/sites?b=1", "").status() == 400
    expect anonymous().get("/sites?=1").status() == 400
    expect anonymous().get("/sites?&l%69mit=1&").int_at("items.size") == 1
  })
}

test "the routes that aren't for anyone still ignore an unknown option" {
  with_survey(valley, () => {
    expect anonymous().get("/sites/1/record?b=1").status() == 401
    expect anonymous().get("/nowhere?b=1").status() == 404
    expect admin().post("/styles?b=1", `{"name":"Inca"}`).status() == 201
    for path in ["/sites/1/record", "/accounts", "/healthz"] {
      expect admin().get("{path}?b=1").status() == 200
    }
  })
}
