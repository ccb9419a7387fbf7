// The counts of finds that one compared chronology leaves undated, or that they all do.
import server/scenarios { Reply, anonymous }
import ../main
import ./helpers/calls { admin }
import ./helpers/replies { column, pairs, site_names }
import ./helpers/surveys {
  Chronology, Survey, brief_gap_at_era, cerro, coast, ends_only, get_under, moche_and_plain,
  much_wari, one_wari, one_year_gap, pampa, salinar_and_plain, three_styles, wari_in_the_middle,
  wari_last, wari_undated, where_wari_goes, whole_middle, wide_gap_at_era, with_survey,
}

with main

test "a reply says so when it ignores no finds" {
  with_survey(coast, () => {
    expect anonymous().get("/sites/{pampa.id}/abandonments").int_at("ignored_finds") == 0
    expect anonymous().get("/sites/{pampa.id}/overlap/{cerro.id}").int_at("ignored_finds") == 0
    expect column(anonymous().get("/sites/{pampa.id}/neighbors"), "items", "ignored_finds")
      == ["1", "0", "0"]
  })
}

test "a site's abandonments say how many finds no compared chronology dates" {
  with_survey(where_wari_goes, () => {
    expect three_styles.abandonments([wari_last, wari_undated]).int_at("ignored_finds") == 3
    expect three_styles.abandonments([wide_gap_at_era, brief_gap_at_era]).int_at("ignored_finds")
      == 4
  })
}

test "an overlap or a neighbor counts the ignored finds of both sites, and keeps its verdict" {
  with_survey(where_wari_goes, () => {
    both: List<Chronology> = [wari_last, wari_undated]
    pair = get_under(both, "/sites/{salinar_and_plain.id}/overlap/{moche_and_plain.id}")
    expect pair.text_at("verdict") == "rejected" and pair.int_at("ignored_finds") == 3

    cases: [(List<Chronology>, Str, Int)] = [(both, "unopposed", 4), ([wari_undated], "unknown", 6)]
    for (compared, verdict, ignored) in cases {
      neighbors = get_under(compared, "/sites/{three_styles.id}/neighbors")
      expect site_names(neighbors) == "Wari-and-Plain"
      expect neighbors.text_at("items.0.verdict") == verdict
      expect neighbors.int_at("items.0.ignored_finds") == ignored
    }
  })
}

test "before any chronology is published, a site has no gaps, and all of its finds are ignored" {
  with_survey(Survey { sites: where_wari_goes.sites }, () => {
    listed = anonymous().get("/sites/{three_styles.id}/abandonments")
    expect listed.json_at("abandonments") == "[]" and listed.json_at("empty_under_all") == "[]"
    expect listed.int_at("ignored_finds") == 6

    pair = anonymous().get("/sites/{salinar_and_plain.id}/overlap/{moche_and_plain.id}")
    expect pair.int_at("ignored_finds") == 5
    neighbors = anonymous().get("/sites/{three_styles.id}/neighbors")
    expect column(neighbors, "items", "ignored_finds") == ["8"]
  })
}

// ## Under each chronology

// Each chronology's id, and the finds that it doesn't date.
fn undated(reply: Reply, at: Str = "") -> Text {
  pairs(reply, "{at}undated_by_chronology", "chronology_id", "finds")
}

test "a site's abandonments say how many of its finds each chronology leaves undated" {
  with_survey(wari_in_the_middle, () => {
    compared = [ends_only, whole_middle]
    expect much_wari.abandonments(compared).json_at("undated_by_chronology")
      == `[{"chronology_id":1,"finds":50},{"chronology_id":2,"finds":4}]`
    expect undated(much_wari.abandonments([one_year_gap, ends_only])) == "1 50, 4 0"
    expect undated(much_wari.abandonments([whole_middle])) == "2 4"
    for query in ["", "min_finds=2"] {
      expect undated(one_wari.abandonments(compared, query)) == "1 1, 2 4"
      listed = get_under(compared, "/valley/abandonments", query)
      expect undated(listed, "items.0.") == "1 50, 2 4"
        and undated(listed, "items.1.") == "1 1, 2 4"
    }

    for id in 1..=4 {
      expect admin().post("/chronologies/{id}/withdraw", "").status() == 204
    }

    expect much_wari.abandonments([]).json_at("undated_by_chronology") == "[]"
  })
}
