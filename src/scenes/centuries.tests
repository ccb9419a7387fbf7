// Whether each of the valley's sites was inhabited in a century, under several chronologies.
import tasks
import server/scenarios { Reply, anonymous }
import ../main
import ../model
import ./helpers/calls { add_site, field_worker, post_find, researcher }
import ./helpers/replies { column, next_of, pairs, site_names, styles_at, words }
import ./helpers/surveys {
  Chronology, Survey, early_chimu, empty_site, get_under, late_and_early_chimu, late_chimu, plain,
  style_name, valley, wari, with_survey,
}

with main

// ## One century's sites

// Each site in a line: its name, its verdict, its answers and its styles at issue.
fn presences(page: Reply) -> List<Text> {
  List.filled_by(page.int_at("items.size"), i => {
    (name, verdict) = (page.text_at("items.{i}.site.name"), page.text_at("items.{i}.verdict"))
    answers = words(page, "items.{i}.readings", "answer")
    "{name} {verdict}: {answers} {styles_at(page, "items.{i}.styles_at_issue")}"
  })
}

test "a century's sites are kept by verdict, and one boundary year can put a site in dispute" {
  with_survey(valley, () => {
    first = get_under(late_and_early_chimu, "/valley/centuries/3", "verdict=disputed&limit=1")
    after = first.text_at("next")
    second = get_under(
      late_and_early_chimu,
      "/valley/centuries/3",
      "verdict=disputed&limit=1&after={after}",
    )
    expect presences(first) == ["Late disputed: yes no [Wari]"]
    expect presences(second) == ["Wari-only disputed: yes no [Wari]"] and next_of(second) is none
    for page in [first, second] {
      expect column(page, "items.0.readings", "years") == [`[{"first":300,"last":300}]`, "[]"]
    }

    others =
      get_under(late_and_early_chimu, "/valley/centuries/3", "verdict=agreed&verdict=unknown")
    expect site_names(others) == "Early Empty"
    expect column(others, "items", "ignored_finds") == ["1", "0"]
  })
}

test "a chronology only says yes to a century if it gives the site enough of its years" {
  with_survey(valley, () => {
    most = get_under(late_and_early_chimu, "/valley/centuries/5", "min_years=99")
    expect presences(most)[1..4] == [
      "Late agreed: yes yes []",
      "Chimu-only rejected: no no []",
      "Wari-only disputed: yes no [Wari]",
    ]
    expect column(most, "items.1.readings", "years")
      == [`[{"first":401,"last":499}]`, `[{"first":401,"last":500}]`]
    expect column(most, "items.2.readings", "years") == ["[]", "[]"]

    expect presences(get_under(late_and_early_chimu, "/valley/centuries/5", "min_years=100"))[1..4]
      == [
        "Late disputed: no yes [Chimu]",
        "Chimu-only rejected: no no []",
        "Wari-only rejected: no no []",
      ]
  })
}

test "a chronology that leaves a site's style undated can't rule it out of a century" {
  with_survey(valley, () => {
    expect presences(get_under(valley.chronologies, "/valley/centuries/5")) == [
      "Early unknown: no no unknown []",
      "Late unopposed: yes yes unknown []",
      "Chimu-only disputed: no yes unknown [Chimu]",
      "Wari-only disputed: yes yes no [Wari]",
      "Empty unknown: unknown unknown unknown []",
    ]
  })
}

test "a chronology that dates a plain ware can end a dispute, which the others alone still show" {
  with_survey(valley, () => {
    just_plain = Chronology { id: 4, name: "Just Plain", spans: [(plain, 601, 700)] }
    just_plain.enter(researcher("luis"))
    expect presences(get_under([late_chimu, early_chimu, just_plain], "/valley/centuries/1"))[0]
      == "Early unopposed: yes unknown unknown []"
    expect presences(get_under(late_and_early_chimu, "/valley/centuries/1"))[0]
      == "Early disputed: yes no [Salinar]"
  })
}

test "a century that no find reaches still lists every site, but there's no century zero" {
  with_survey(valley, () => {
    expect site_names(get_under(late_and_early_chimu, "/valley/centuries/200"))
      == "Early Late Chimu-only Wari-only Empty"
    for century in [0, 201] {
      expect get_under(late_and_early_chimu, "/valley/centuries/{century}").status() == 404
    }
  })
}

// ## Every century's counts

// Each century in a line: its sites under each verdict, each chronology's sites and weight, and
// each style at issue with its sites.
fn census_lines(reply: Reply) -> List<Text> {
  List.filled_by(reply.int_at("centuries.size"), i => {
    at = "centuries.{i}"
    counts = model.verdict_names.map(name => reply.json_at("{at}.verdicts.{name}")).join(" ")
    readings = pairs(reply, "{at}.readings", "sites", "weight")
    styles = List.filled_by(reply.int_at("{at}.styles_at_issue.size"), k => {
      style = "{at}.styles_at_issue.{k}"
      "{style_name(reply.int_at("{style}.style_id"))} {reply.int_at("{style}.sites")}"
    })

    "{reply.int_at("{at}.century")}: {counts} | {readings} | {styles.join(", ")}".trim()
  })
}

const under_late_and_early_chimu: List<Text> = [
  "-1: 1 0 0 3 1 | 1 0.500000, 1 1.000000 |",
  "1: 0 1 0 3 1 | 1 0.500000, 0 0.000000 | Salinar 1",
  "2: 0 0 0 4 1 | 0 0.000000, 0 0.000000 |",
  "3: 1 2 0 1 1 | 3 1.015000, 1 1.000000 | Wari 2",
  "4: 2 0 0 2 1 | 2 1.500000, 2 1.500000 |",
  "5: 2 1 0 1 1 | 2 1.485000, 3 2.900000 | Chimu 1",
  "6: 0 2 0 2 1 | 0 0.000000, 2 0.600000 | Chimu 2",
  "7: 0 2 0 2 1 | 2 2.000000, 0 0.000000 | Chimu 2",
]

test "each century counts the valley's sites by verdict, and names the styles at issue" {
  with_survey(valley, () => {
    counted = get_under(late_and_early_chimu, "/valley/centuries")
    expect counted.int_at("finds") == 8 and counted.int_at("ignored_finds") == 1
    expect census_lines(counted) == under_late_and_early_chimu
    expect counted.json_at("centuries.1")
      == `{"century":1,"years":{"first":1,"last":100},`
        + `"verdicts":{"agreed":0,"disputed":1,"unopposed":0,"rejected":3,"unknown":1},`
        + `"readings":[{"chronology_id":1,"sites":1,"weight":0.500000},`
        + `{"chronology_id":2,"sites":0,"weight":0.000000}],`
        + `"styles_at_issue":[{"style_id":1,"sites":1}]}`

    expect census_lines(get_under(valley.chronologies, "/valley/centuries"))[5]
      == "5: 0 2 1 0 2 | 2 1.485000, 3 2.900000, 0 0.000000 | Wari 1, Chimu 1"
  })
}

test "asking for two years ends the disputes over a boundary year, and changes no weight" {
  with_survey(valley, () => {
    var expected = copy under_late_and_early_chimu
    expected[3] = "3: 1 0 0 3 1 | 1 1.015000, 1 1.000000 |"
    expect census_lines(get_under(late_and_early_chimu, "/valley/centuries", "min_years=2"))
      == expected
  })
}

test "while a site gets its first find and another is removed, the valley is read as it once was" {
  with_survey(valley, () => {
    ben = field_worker("ben")
    removed = add_site(ben, "Bajo")
    replies = simulate(only: [], () => tasks.map_index(4, i => match i {
      0 => post_find(ben, empty_site.id, wari)
      1 => ben.delete("/sites/{removed}")
      2 => get_under(late_and_early_chimu, "/valley/centuries")
      else => get_under(late_and_early_chimu, "/valley/centuries/4", "limit=5")
    }))

    // Empty is agreed in century 4 once it has its find, and Bajo is unknown while it's there.
    (counted, listed) = (replies[2], replies[3])
    added = counted.int_at("finds") - 8
    expect counted.int_at("centuries.4.verdicts.agreed") == 2 + added
    expect counted.int_at("centuries.4.verdicts.unknown") + added is 1 | 2
    expect site_names(listed) == "Early Late Chimu-only Wari-only Empty"
  })
}

test "min_years is from 1 to 100" {
  with_survey(valley, () => {
    for bad in ["0", "101", "-1", "1.5", "many", ""] {
      expect anonymous().get("/valley/centuries?min_years={bad}").status() == 400
      expect anonymous().get("/valley/centuries/5?min_years={bad}").status() == 400
    }
  })
}

test "before any chronology is published, nothing is known of the valley" {
  with_survey(Survey { sites: valley.sites }, () => {
    expect anonymous().get("/valley/centuries").body
      == `{"finds":8,"ignored_finds":8,"centuries":[]}`
    third = anonymous().get("/valley/centuries/3")
    expect column(third, "items", "verdict") == List.filled(5, `"unknown"`)
    expect column(third, "items", "readings") == List.filled(5, "[]")
    expect anonymous().get("/valley/abandonments").json_at("items") == "[]"
  })
}
