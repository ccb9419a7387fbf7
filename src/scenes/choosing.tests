// Which chronologies a comparison is of.
import server/scenarios { Reply, anonymous }
import ../main
import ./helpers/calls { admin, publish, researcher }
import ./helpers/replies { words }
import ./helpers/surveys {
  Chronology, cerro, coast, early_chimu, get_under, just_moche_and_wari, late_chimu, long, moche,
  pampa, short, valley, with_survey,
}

with main

test "neighbors are compared under just the chronologies that are chosen" {
  with_survey(coast, () => {
    by_long = anonymous().get("/sites/{pampa.id}/neighbors?chronology={long.id}")
    expect words(by_long, "items", "verdict") == "agreed agreed rejected"
    by_short = anonymous().get("/sites/{pampa.id}/neighbors?chronology={short.id}")
    expect words(by_short, "items", "verdict") == "agreed rejected rejected"
    expect anonymous().get("/sites/{pampa.id}/neighbors?chronology=9").status() == 404
  })
}

fn pampa_and_cerro(chosen: [Int]) -> Reply {
  query = chosen.map(id => "chronology={id}").join("&")
  anonymous().get("/sites/{pampa.id}/overlap/{cerro.id}?{query}")
}

test "a withdrawn chronology is compared only if it's asked for" {
  with_survey(coast, () => {
    expect pampa_and_cerro([short.id, short.id]).int_at("readings.size") == 1
    expect pampa_and_cerro([short.id]).text_at("verdict") == "rejected"
    expect pampa_and_cerro([9]).status() == 404

    expect admin().post("/chronologies/{short.id}/withdraw", "").status() == 204
    expect pampa_and_cerro([]).text_at("verdict") == "agreed"
    expect pampa_and_cerro([short.id, long.id]).text_at("verdict") == "disputed"
  })
}

test "if there are too many chronologies to compare, none is silently left out" {
  with_survey(coast, () => {
    luis = researcher("luis")
    for id in 3..=20 { _ = publish(luis, "Draft {id}", [(moche, 1, 9)]) }
    expect pampa_and_cerro([]).int_at("readings.size") == 20

    _ = publish(luis, "One more", [(moche, 1, 9)])
    expect pampa_and_cerro([]).status() == 400
    expect pampa_and_cerro([long.id, 21]).text_at("verdict") == "unopposed"
  })
}

test "the valley's routes choose chronologies as the other comparisons do" {
  with_survey(valley, () => {
    expect admin().post("/chronologies/{early_chimu.id}/withdraw", "").status() == 204
    unpublished = List.filled_by(18, i => Chronology { ..late_chimu, id: 4 + i })
    for path in ["/valley/centuries", "/valley/centuries/3", "/valley/abandonments"] {
      expect anonymous().get(path).body == get_under([late_chimu, just_moche_and_wari], path).body

      both = get_under([late_chimu, early_chimu], path).body
      expect get_under([early_chimu, late_chimu, early_chimu], path).body == both
      expect get_under([late_chimu], path).body != both

      expect get_under([late_chimu, unpublished[0]], path).status() == 404
      expect get_under(valley.chronologies + unpublished, path).text_at("code")
        == "too_many_chronologies"
    }
  })
}
