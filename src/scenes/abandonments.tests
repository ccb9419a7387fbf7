// A site's abandonments, and the valley's list of them. What `min_finds` does to them is in
// strays.tests.
import server/scenarios { anonymous }
import ../main
import ./helpers/replies { column, words }
import ./helpers/surveys { coast, huaca, long, pampa, with_survey }

with main

test "a site's abandonments are listed with whether they depend on the chronology" {
  with_survey(coast, () => {
    listed = anonymous().get("/sites/{huaca.id}/abandonments")
    expect words(listed, "abandonments", "verdict") == "agreed disputed"
    expect column(listed, "abandonments", "between") == [
      `{"earlier_styles":[2,3],"later_styles":[4]}`,
      `{"earlier_styles":[2],"later_styles":[3,4]}`,
    ]
    expect listed.json_at("abandonments.1.readings")
      == `[{"chronology_id":1,"answer":"no","years":[]},`
        + `{"chronology_id":2,"answer":"yes","years":[{"first":601,"last":700}]}]`

    expect anonymous()
        .get("/sites/{huaca.id}/abandonments?chronology={long.id}")
        .int_at("abandonments.size")
      == 1
    expect anonymous().get("/sites/{pampa.id}/abandonments").int_at("abandonments.size") == 0
    expect anonymous().get("/sites/99/abandonments").status() == 404
  })
}
