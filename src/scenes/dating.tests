// Dating a find or a site under one chronology.
import server/scenarios { anonymous }
import ../main
import ./helpers/surveys { coast, huaca, long, short, with_survey }

with main

test "a find's weight is spread across the turn of the era, with no century zero" {
  with_survey(coast, () => {
    // Playa's one find is the survey's eighth, and Huaca's of Plain is the fifth.
    dated = anonymous().get("/chronologies/{long.id}/finds/8")
    expect dated.json_at("years") == `{"first":-200,"last":100}`
    expect dated.json_at("centuries")
      == `[{"century":-2,"weight":0.333333},`
        + `{"century":-1,"weight":0.333333},{"century":1,"weight":0.333334}]`

    undated = anonymous().get("/chronologies/{long.id}/finds/5")
    expect undated.json_at("years") == "null" and undated.json_at("centuries") == "[]"
    for path in ["3/finds/8", "1/finds/99", "3/sites/1", "1/sites/99"] {
      expect anonymous().get("/chronologies/{path}").status() == 404
    }
  })
}

test "a site's periods, gaps and weights follow the chronology" {
  with_survey(coast, () => {
    by_long = anonymous().get("/chronologies/{long.id}/sites/{huaca.id}")
    expect by_long.json_at("periods") == `[{"first":101,"last":950},{"first":1001,"last":1400}]`
    expect by_long.json_at("gaps") == `[{"first":951,"last":1000}]`
    expect by_long.int_at("finds") == 5 and by_long.int_at("undated_finds") == 1
    expect by_long.json_at("styles.0")
      == `{"style_id":2,"finds":2,"years":{"first":101,"last":800}}`

    // That's a seventh of each of two Moche finds, and a quarter of the Wari one.
    expect by_long.json_at("centuries.6") == `{"century":8,"weight":0.535716}`

    by_short = anonymous().get("/chronologies/{short.id}/sites/{huaca.id}")
    expect by_short.json_at("gaps") == `[{"first":601,"last":700},{"first":901,"last":1100}]`
    expect by_short.json_at("centuries.4") == `{"century":7,"weight":0.000000}`
  })
}
