// Publishing and withdrawing chronologies.
import tasks
import server/scenarios { anonymous }
import ../main { with_server }
import ./helpers/calls { add_style, admin, field_worker, publish, researcher }
import ./helpers/replies { column, refusal }
import ./helpers/rows { database_refuses }
import ./helpers/surveys { chimu, just_styles, moche, salinar, wari, with_survey }

with main

test "only a researcher publishes a chronology, and anyone can read it" {
  with_server(() => {
    (ana, rosa) = (field_worker("ana"), researcher("rosa"))
    styles = [(add_style(rosa, "Salinar"), -200, 100)]
    for other in [ana, admin()] { expect publish(other, "Long", styles).status() == 403 }
    expect publish(rosa, "Long", styles, "Larco 1948").status() == 201
    expect publish(rosa, "long", styles).status() == 409

    expect anonymous().get("/chronologies").text_at("items.0.name") == "Long"
    expect anonymous().get("/chronologies/1").text_at("source") == "Larco 1948"
    expect anonymous().get("/chronologies/1").json_at("styles")
      == `[{"style_id":1,"years":{"first":-200,"last":100}}]`
  })
}

test "a chronology with a bad span or style is refused whole" {
  with_survey(just_styles, () => {
    rosa = researcher("rosa")
    for bad in [
      (moche, 0, 9),
      (moche, -9, 0),
      (moche, 9, 8),
      (moche, 1, 20_001),
      (salinar, 1, 9),
      (99, 1, 9),
    ] {
      expect publish(rosa, "Long", [(salinar, -200, 100), bad]).status() == 400
    }

    expect publish(rosa, "Long", []).status() == 400
    expect anonymous().get("/chronologies").int_at("items.size") == 0
  })
}

test "a chronology's styles are listed by first year, then last year, then id" {
  with_survey(just_styles, () => {
    spans = [(chimu, 101, 300), (wari, 101, 200), (moche, 101, 300), (salinar, 401, 500)]
    id = publish(researcher("luis"), "A", spans).int_at("id")
    expect column(anonymous().get("/chronologies/{id}"), "styles", "style_id")
      == [wari, moche, chimu, salinar].map(style => "{style}")
  })
}

test "a repeated style is refused before an unknown one, and that before a name that's taken" {
  with_survey(just_styles, () => {
    luis = researcher("luis")
    expect publish(luis, "A", [(moche, 101, 300)]).status() == 201
    expect refusal(publish(luis, "A", [(99, 1, 9), (99, 1, 9)])) == "400 style_repeated"
    expect refusal(publish(luis, "A", [(99, 1, 9)])) == "400 unknown_style"
    expect refusal(publish(luis, "A", [(salinar, 1, 9)])) == "409 name_taken"
  })
}

test "a field worker can't withdraw a chronology, its author can twice, and its name stays taken" {
  with_survey(just_styles, () => {
    (ben, luis) = (field_worker("ben"), researcher("luis"))
    id = publish(luis, "A", [(moche, 101, 300)]).int_at("id")
    expect ben.post("/chronologies/{id}/withdraw", "").status() == 403
    expect ben.post("/chronologies/99/withdraw", "").status() == 404
    for _ in 0..2 {
      expect luis.post("/chronologies/{id}/withdraw", "").status() == 204
    }

    expect refusal(publish(luis, "A", [(salinar, 1, 9)])) == "409 name_taken"
  })
}

test "its author or an admin withdraws a chronology, which can still be read" {
  with_server(() => {
    (rosa, rival) = (researcher("rosa"), researcher("rival"))
    styles = [(add_style(rosa, "Salinar"), -200, 100)]
    for name in ["Long", "Short"] { _ = publish(rosa, name, styles) }

    expect rival.post("/chronologies/1/withdraw", "").status() == 403
    expect anonymous().get("/chronologies/1").json_at("is_withdrawn") == "false"
    expect rosa.post("/chronologies/1/withdraw", "").status() == 204
    expect admin().post("/chronologies/2/withdraw", "").status() == 204
    for id in 1..=2 {
      shown = anonymous().get("/chronologies/{id}")
      expect shown.json_at("is_withdrawn") == "true" and shown.int_at("styles.size") == 1
    }
  })
}

test "the database refuses any change to a published chronology" {
  with_survey(just_styles, () => {
    rosa = researcher("rosa")
    _ = publish(rosa, "Long", [(salinar, -200, 100)])

    expect database_refuses("update style_span set last_year = 101")
    expect database_refuses("delete from style_span")
    expect database_refuses("insert into style_span values (1, {moche}, 100, 800)")
    expect database_refuses("update chronology set name = 'Short', is_withdrawn = true")
    expect database_refuses("update chronology set source = 'Elsewhere', is_withdrawn = true")
    expect database_refuses("update chronology set published_by = 1, is_withdrawn = true")
    expect database_refuses(
      "update chronology set published_at = '2020-01-01', is_withdrawn = true"
    )
    expect database_refuses("update chronology set id = 2, is_withdrawn = true")
    expect database_refuses("delete from chronology")
    expect not database_refuses("update chronology set is_withdrawn = true")
    expect database_refuses("update chronology set is_withdrawn = false")
  })
}

// It adds a whole chronology, so that only its years can be at fault.
fn database_refuses_span(first: Int, last: Int) -> Bool {
  database_refuses("""
    with added as (
      insert into chronology (name, source, style_count, published_by) values ('Imported', '', 1, 1)
      returning id)
    insert into style_span select id, 1, {first}, {last} from added
    """)
}

test "the database refuses a span that names year zero, runs backward or is out of range" {
  with_server(() => {
    _ = add_style(admin(), "Salinar")
    for (first, last) in [(0, 9), (-9, 0), (9, 8), (-20_001, 9), (9, 20_001)] {
      expect database_refuses_span(first, last)
    }

    expect not database_refuses_span(-20_000, 20_000)
  })
}

test "when two researchers publish one name at once, a reader sees one whole chronology or none" {
  with_survey(just_styles, () => {
    authors = [researcher("rosa"), researcher("luis")]
    replies = simulate(only: [], () => tasks.map_index(3, i => {
      if i == 2 { return anonymous().get("/chronologies/1") }
      publish(authors[i], "Long", [(salinar, -200, 100 + i), (moche, 200 + i, 800)])
    }))

    statuses = replies[..2].map(reply => reply.status())
    expect statuses.sorted() == [201, 409]
    winner = if statuses[0] == 201 { 0 } else { 1 }
    shown = anonymous().get("/chronologies/{replies[winner].int_at("id")}")
    expect shown.int_at("styles.0.years.last") == 100 + winner
    expect shown.int_at("styles.1.years.first") == 200 + winner
    expect replies[2].status() == 404 or replies[2].body == shown.body
  })
}
