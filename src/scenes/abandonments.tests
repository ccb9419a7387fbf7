// A site's abandonments, and the valley's list of them. What `min_finds` does to them is in
// strays.tests.
import server/scenarios { anonymous }
import ../main
import ./helpers/calls { researcher }
import ./helpers/replies { column, entries, site_names, words }
import ./helpers/surveys {
  Chronology, brief_gap_at_era, chimu, coast, early_site, ends_only, get_under, huaca,
  late_and_early_chimu, late_site, later_gap, long, middle_less_a_year, much_wari, one_wari,
  one_year_gap, pampa, salinar, three_styles, valley, wari_early, wari_in_gap, wari_in_the_middle,
  wari_last, wari_undated, where_wari_goes, whole_middle, wide_gap_at_era, with_survey,
}

with main

test "a site's abandonments are listed with whether they depend on the chronology" {
  with_survey(coast, () => {
    listed = anonymous().get("/sites/{huaca.id}/abandonments")
    expect words(listed, "abandonments", "verdict") == "agreed disputed"
    expect column(listed, "abandonments", "between") == [
      `{"earlier_styles":[2,3],"later_styles":[4]}`,
      `{"earlier_styles":[2],"later_styles":[3,4]}`,
    ]
    expect listed.json_at("abandonments.1.readings")
      == `[{"chronology_id":1,"answer":"no","years":[]},`
        + `{"chronology_id":2,"answer":"yes","years":[{"first":601,"last":700}]}]`

    expect huaca.abandonments([long]).int_at("abandonments.size") == 1
    expect anonymous().get("/sites/{pampa.id}/abandonments").int_at("abandonments.size") == 0
    expect anonymous().get("/sites/99/abandonments").status() == 404
  })
}

test "a break that's dated differently is one entry, with each chronology's years" {
  with_survey(where_wari_goes, () => {
    apart = three_styles.abandonments([wari_last, later_gap])
    expect entries(apart) == ["[Salinar] [Moche Wari] agreed: yes yes"]
    expect column(apart, "abandonments.0.readings", "years")
      == [`[{"first":201,"last":400}]`, `[{"first":451,"last":550}]`]

    nested = three_styles.abandonments([wide_gap_at_era, brief_gap_at_era])
    expect entries(nested) == ["[Salinar] [Moche] agreed: yes yes"]
    expect column(nested, "abandonments.0.readings", "years")
      == [`[{"first":-50,"last":100}]`, `[{"first":-1,"last":1}]`]
  })
}

// ## A rival that dates just what comes between

test "an abandonment is disputed if a rival fills all of its years, even with a stray" {
  with_survey(wari_in_the_middle, () => {
    compared = [ends_only, whole_middle]
    listed = much_wari.abandonments(compared)
    expect entries(listed) == ["[Salinar] [Chimu] disputed: yes no"]
    expect column(listed, "abandonments.0.readings", "years") == [`[{"first":51,"last":600}]`, "[]"]
    expect listed.int_at("ignored_finds") == 0 and listed.json_at("empty_under_all") == "[]"
    for query in ["", "min_finds=2"] {
      expect entries(one_wari.abandonments(compared, query)) == entries(listed)
    }

    expect site_names(get_under(compared, "/valley/abandonments", "verdict=disputed"))
      == "Much-Wari One-Wari"
    expect site_names(get_under(compared, "/valley/abandonments", "verdict=unopposed")) == ""
  })
}

test "a rival that leaves one year open doesn't dispute an abandonment" {
  with_survey(wari_in_the_middle, () => {
    expect entries(much_wari.abandonments([ends_only, middle_less_a_year]))
      == ["[Salinar] [Chimu] unopposed: yes unknown"]
    agreed = much_wari.abandonments([ends_only, one_year_gap])
    expect entries(agreed) == ["[Salinar] [Chimu] agreed: yes yes"]
    expect column(agreed, "abandonments.0.readings", "years")
      == [`[{"first":51,"last":600}]`, `[{"first":51,"last":51}]`]
    expect entries(much_wari.abandonments([whole_middle])).is_empty()
  })
}

test "a rival has to fill the years of every yes, so a longer gap can end its dispute" {
  with_survey(wari_in_the_middle, () => {
    longer_gap = Chronology {
      id: 5,
      name: "Longer gap",
      spans: [(salinar, -50, 49), (chimu, 601, 700)],
    }

    longer_gap.enter(researcher("luis"))
    expect entries(much_wari.abandonments([ends_only, whole_middle, one_year_gap]))
      == ["[Salinar] [Chimu] disputed: yes no yes"]
    expect entries(much_wari.abandonments([ends_only, whole_middle, longer_gap]))
      == ["[Salinar] [Chimu] unopposed: yes unknown yes"]
  })
}

// ## Entries that cover others

test "a gap isn't listed again because one chronology leaves a style undated" {
  with_survey(where_wari_goes, () => {
    listed = three_styles.abandonments([wari_last, wari_undated])
    expect entries(listed) == ["[Salinar] [Moche] agreed: yes yes"]
    expect column(listed, "abandonments.0.readings", "years")
      == [`[{"first":201,"last":400}]`, `[{"first":201,"last":400}]`]
  })
}

test "a gap is in two entries if neither covers the other" {
  with_survey(where_wari_goes, () => {
    expect entries(three_styles.abandonments([wari_last, wari_early]))
      == ["[Salinar] [Moche Wari] disputed: yes no", "[Salinar Wari] [Moche] disputed: no yes"]
  })
}

test "an entry that a rival denies by filling its years covers one that the rival denies outright" {
  with_survey(where_wari_goes, () => {
    expect entries(three_styles.abandonments([wari_last, wari_undated, wari_in_gap]))
      == ["[Salinar] [Moche] disputed: yes yes no"]
  })
}

test "a chronology that leaves out the disputed style doesn't hide the dispute" {
  with_survey(where_wari_goes, () => {
    expect entries(three_styles.abandonments([wari_last, wari_undated, wari_early])) == [
      "[Salinar] [Moche Wari] disputed: yes unknown no",
      "[Salinar] [Moche] agreed: yes yes yes",
      "[Salinar Wari] [Moche] disputed: no unknown yes",
    ]
  })
}

// ## The years that nobody disputes

test "the reader is told which years are empty under all of the compared chronologies" {
  with_survey(where_wari_goes, () => {
    cases: [(List<Chronology>, Str)] = [
      ([wari_last, wari_undated], `[{"first":201,"last":400}]`),
      ([wari_last, wari_early], `[{"first":201,"last":400}]`),
      ([wari_last, wari_undated, wari_in_gap], "[]"),
      ([wari_last, later_gap], "[]"),
      ([wide_gap_at_era, brief_gap_at_era], `[{"first":-1,"last":1}]`),
    ]

    for (compared, years) in cases {
      expect three_styles.abandonments(compared).json_at("empty_under_all") == years
    }
  })
}

// ## The whole valley

test "the valley's abandonments are those of each site that has any" {
  with_survey(valley, () => {
    compared = late_and_early_chimu
    listed = get_under(compared, "/valley/abandonments")
    expect site_names(listed) == "Early Late"
    early = early_site.abandonments(compared)
    late = late_site.abandonments(compared)
    expect listed.json_at("items") == "[{early.body},{late.body}]"

    expect entries(early) == ["[Salinar] [Moche] agreed: yes yes"]
    expect early.json_at("empty_under_all") == `[{"first":51,"last":200}]`
    expect entries(late) == ["[Wari] [Chimu] disputed: yes no"]
    expect late.json_at("abandonments.0.readings.0.years") == `[{"first":500,"last":600}]`

    expect site_names(get_under(compared, "/valley/abandonments", "verdict=disputed")) == "Late"
    expect site_names(get_under(compared, "/valley/abandonments", "verdict=rejected")) == ""
  })
}

test "a site that's kept for one abandonment's verdict is shown with all of them" {
  with_survey(where_wari_goes, () => {
    compared = [wari_last, wari_undated, wari_early]
    listed = get_under(compared, "/valley/abandonments", "verdict=disputed")
    expect listed.json_at("items") == "[{three_styles.abandonments(compared).body}]"
    expect listed.int_at("items.0.abandonments.size") == 3
  })
}
