// The valley's settlement by century and by year, under one chronology.
import server/scenarios { anonymous }
import ../main
import ../weights { Weight }
import ./helpers/calls { publish, researcher }
import ./helpers/replies { column, site_names, words }
import ./helpers/surveys { Chronology, coast, long, moche, short, wari, with_survey }

with main

test "the valley's centuries hold the weight of every dated find" {
  with_survey(coast, () => {
    for chronology in [long, short] {
      summary = anonymous().get("/chronologies/{chronology.id}/centuries")
      expect summary.int_at("finds") == 9 and summary.int_at("undated_finds") == 1
      shares = column(summary, "centuries", "weight")
      expect shares.sum(text => Weight.read(text) else panic("it's a decimal")) == 8
    }

    by_short = anonymous().get("/chronologies/{short.id}/centuries")
    expect column(by_short, "centuries", "century").join(" ")
      == "-1 1 2 3 4 5 6 7 8 9 10 11 12 13 14"
    expect column(by_short, "centuries", "sites").join(" ") == "1 1 0 3 3 3 3 0 2 2 0 0 1 1 1"
    expect by_short.json_at("centuries.0")
      == `{"century":-1,"years":{"first":-100,"last":-1},"sites":1,"weight":0.500000}`
  })
}

test "a site that's inhabited twice in a century is counted in it once" {
  with_survey(coast, () => {
    brief = publish(researcher("luis"), "Brief", [(moche, 501, 520), (wari, 581, 600)]).int_at("id")
    expect anonymous().get("/chronologies/{brief}/centuries").int_at("centuries.0.sites") == 4
    expect anonymous().get("/chronologies/{brief}/centuries/6").json_at("items.0.periods")
      == `[{"first":501,"last":520},{"first":581,"last":600}]`
  })
}

test "a century's sites are listed with their years and weights in it" {
  with_survey(coast, () => {
    eighth = anonymous().get("/chronologies/{long.id}/centuries/8")
    expect site_names(eighth) == "Huaca Pampa Cerro Sierra"
    expect column(eighth, "items", "weight") == ["0.535716", "0.142858", "0.250000", "0.142858"]
    expect eighth.json_at("items.2.periods") == `[{"first":751,"last":800}]`

    next = anonymous().get("/chronologies/{long.id}/centuries/8?limit=3").text_at("next")
    rest = anonymous().get("/chronologies/{long.id}/centuries/8?after={next}")
    expect site_names(rest) == "Sierra"
  })
}

fn sites_in_year(chronology: Chronology, year: Int) -> Text {
  words(anonymous().get("/chronologies/{chronology.id}/years/{year}"), "items", "name")
}

test "a year's sites are those that could have been inhabited at once" {
  with_survey(coast, () => {
    expect sites_in_year(long, 750) == "Huaca Pampa Sierra"
    expect sites_in_year(long, 751) == "Huaca Pampa Cerro Sierra"
    expect sites_in_year(short, 751) == "Huaca Cerro" and sites_in_year(short, 650) == ""
    expect sites_in_year(long, -1) == "Playa"
    for path in ["years/0", "centuries/0", "years/20001", "centuries/-201"] {
      expect anonymous().get("/chronologies/{long.id}/{path}").status() == 404
    }
  })
}
