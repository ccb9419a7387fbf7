// Setting stray finds aside, with `min_finds`.
import server/scenarios { Reply, anonymous }
import ../main
import ./helpers/calls { field_worker, post_find }
import ./helpers/replies { column, entries, pairs, refuses_option }
import ./helpers/surveys {
  Site, get_under, late_and_early_chimu, late_chimu, salinar, stray_before_gap, stray_before_moche,
  stray_in_gap, strays, with_survey,
}

with main

fn dated(site: Site, query: Str) -> Reply {
  anonymous().get("/chronologies/{late_chimu.id}/sites/{site.id}?{query}")
}

// A dated site in a line: its periods, its gaps and its stray finds.
fn timeline(site: Reply) -> Text {
  (periods, gaps) = (pairs(site, "periods", "first", "last"), pairs(site, "gaps", "first", "last"))
  "[{periods}] [{gaps}] {site.int_at("stray_finds")}"
}

fn without_single_finds(site: Site) -> Reply {
  site.abandonments(late_and_early_chimu, "min_finds=2")
}

// ## Periods and gaps

test "a style with too few finds at a site adds nothing to its periods" {
  with_survey(strays, () => {
    site = stray_before_moche
    expect timeline(dated(site, "")) == "[-50 50, 201 300] [51 200] 0"
    expect dated(site, "min_finds=1").body == dated(site, "").body
    expect timeline(dated(site, "min_finds=2")) == "[201 300] [] 2"
    expect timeline(dated(site, "min_finds=3")) == "[201 300] [] 2"
    expect timeline(dated(site, "min_finds=4")) == "[] [] 5"
  })
}

test "strays are still counted, listed and weighed" {
  with_survey(strays, () => {
    for query in ["", "min_finds=2", "min_finds=3", "min_finds=4"] {
      site = dated(stray_before_moche, query)
      expect site.int_at("finds") == 5 and site.int_at("undated_finds") == 1
      expect pairs(site, "styles", "style_id", "finds") == "1 1, 2 3, 5 1"
      expect pairs(site, "centuries", "century", "weight")
        == "-1 0.500000, 1 0.500000, 2 0.000000, 3 3.000000"
    }
  })
}

test "a stray's years between two periods are in neither a period nor a gap" {
  with_survey(strays, () => {
    stray_in_gap.enter(field_worker("ben"))
    expect timeline(dated(stray_in_gap, "min_finds=2")) == "[-50 50, 601 700] [51 200, 301 600] 1"
  })
}

// ## Abandonments

test "an abandonment that rests on a stray isn't listed" {
  with_survey(strays, () => {
    site = without_single_finds(stray_before_moche)
    expect entries(site).is_empty() and site.json_at("empty_under_all") == "[]"
    expect site.int_at("ignored_finds") == 1 and site.int_at("stray_finds") == 2
  })
}

test "a stray is in neither group of an abandonment that's left" {
  with_survey(strays, () => {
    whole = stray_before_gap.abandonments(late_and_early_chimu)
    expect entries(whole)
      == ["[Salinar] [Wari Chimu] agreed: yes yes", "[Salinar Wari] [Chimu] disputed: yes no"]
    expect whole.int_at("stray_finds") == 0
    expect stray_before_gap.abandonments(late_and_early_chimu, "min_finds=1").body == whole.body

    sifted = without_single_finds(stray_before_gap)
    expect entries(sifted) == ["[Wari] [Chimu] disputed: yes no"]
    expect column(sifted, "abandonments.0.readings", "years")
      == [`[{"first":500,"last":600}]`, "[]"]
    expect sifted.json_at("empty_under_all") == "[]"
    expect sifted.int_at("ignored_finds") == 0 and sifted.int_at("stray_finds") == 1
  })
}

test "the valley's list and its verdicts go by the abandonments that are left" {
  with_survey(strays, () => {
    listed = get_under(late_and_early_chimu, "/valley/abandonments", "min_finds=2")
    expect listed.json_at("items") == "[{without_single_finds(stray_before_gap).body}]"
    for query in ["min_finds=2&verdict=agreed", "min_finds=3"] {
      expect get_under(late_and_early_chimu, "/valley/abandonments", query).json_at("items") == "[]"
    }
  })
}

test "a style stops being a stray at the site where enough of it is found" {
  with_survey(strays, () => {
    other = without_single_finds(stray_before_gap)
    expect post_find(field_worker("ben"), stray_before_moche.id, salinar).status() == 201

    site = without_single_finds(stray_before_moche)
    expect entries(site) == ["[Salinar] [Moche] agreed: yes yes"]
    expect site.json_at("empty_under_all") == `[{"first":51,"last":200}]`
    expect site.int_at("stray_finds") == 1
    expect without_single_finds(stray_before_gap).body == other.body
  })
}

test "no abandonment has a year that a stray could date from" {
  with_survey(strays, () => {
    stray_in_gap.enter(field_worker("ben"))
    site = without_single_finds(stray_in_gap)
    expect entries(site) == ["[Salinar] [Chimu] agreed: yes yes"]
    expect pairs(site, "abandonments.0.readings.0.years", "first", "last") == "51 200, 301 600"
    expect pairs(site, "abandonments.0.readings.1.years", "first", "last") == "1 200, 251 430"
    expect pairs(site, "empty_under_all", "first", "last") == "51 200, 301 430"
  })
}

// ## The option

test "no other route takes min_finds" {
  with_survey(strays, () => {
    for path in [
      "/chronologies/1/finds/1",
      "/chronologies/1/centuries",
      "/chronologies/1/centuries/1",
      "/chronologies/1/years/1",
      "/sites/1/overlap/2",
      "/sites/1/neighbors",
      "/valley/centuries",
      "/valley/centuries/1",
    ] {
      reply = anonymous().get(path)
      expect reply.status() == 200 and not reply.contains("stray_finds")
      for value in ["2", "two"] {
        expect refuses_option("{path}?min_finds={value}", "min_finds")
      }
    }
  })
}

test "min_finds is from 1 to 1000" {
  with_survey(strays, () => {
    for path in ["/chronologies/1/sites/1", "/sites/1/abandonments", "/valley/abandonments"] {
      expect anonymous().get("{path}?min_finds=1000").status() == 200
      for bad in ["0", "1001", "two", "-1", "1.5", "", "2&min_finds=3"] {
        expect anonymous().get("{path}?min_finds={bad}").status() == 400
      }
    }
  })
}
