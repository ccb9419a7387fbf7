// The counts of finds that one compared chronology leaves undated, or that they all do.
import server/scenarios { anonymous }
import ../main
import ./helpers/replies { column }
import ./helpers/surveys { cerro, coast, pampa, with_survey }

with main

test "a reply says so when it ignores no finds" {
  with_survey(coast, () => {
    expect anonymous().get("/sites/{pampa.id}/abandonments").int_at("ignored_finds") == 0
    expect anonymous().get("/sites/{pampa.id}/overlap/{cerro.id}").int_at("ignored_finds") == 0
    expect column(anonymous().get("/sites/{pampa.id}/neighbors"), "items", "ignored_finds")
      == ["1", "0", "0"]
  })
}
