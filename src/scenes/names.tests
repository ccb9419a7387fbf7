// Which names a style, a site or a chronology may have. The rule on coordinates is in
// coordinates.tests.
import random { Rng }
import sql
import tasks
import unicode
import server/scenarios { anonymous }
import ../main { with_server, with_stored }
import ./helpers/calls {
  add_site, add_style, admin, field_worker, post_style, publish, researcher, send_as_each_name,
  site_body, site_body_without_notes,
}
import ./helpers/replies { is_bad_request }

with main

// ## Names that are taken

test "a style isn't named again with its accent typed apart, or with a no-break space" {
  with_server(() => {
    expect post_style("Virú").status() == 201
    expect post_style("Viru\u{301}").status() == 409
    expect post_style("Virú\u{a0}").status() == 400
    expect post_style("Viru").status() == 201
  })
}

test "a style isn't named with a control character, with a blank, or again with a look-alike" {
  with_server(() => {
    for name in ["Moche", "Early Nasca", "Chavín", "Q'eya", "PV23-1"] {
      expect post_style(name).status() == 201
    }

    for name in ["Moche\u{7f}", "Moche\u{9d}", "Late\nMoche", "\u{200b}", "\u{2800}"] {
      expect post_style(name).status() == 400
    }

    for name in [
      "Moche\u{fffc}",
      "Moche\u{2800}",
      "Early\u{2800}Nasca",
      "Chav\u{131}\u{301}n",
      "Q\u{2019}eya",
      "PV23\u{2011}1",
    ] {
      twin = post_style(name)
      expect twin.status() == 409 and twin.text_at("code") == "name_taken"
    }

    for name in ["Chavin", "Qeya", "PV231"] { expect post_style(name).status() == 201 }
  })
}

// In the C locale, Postgres knows the case of ASCII letters alone.
const in_c_locale: [Sql] = [
  `alter table style alter name type text collate "C"`,
  `alter table site alter name type text collate "C"`,
]

test "a style isn't named again in capitals, whatever the database's locale" {
  with_stored(in_c_locale, () => {
    expect post_style("Chimú").status() == 201
    expect post_style("CHIMÚ").status() == 409
  })
}

test "when two field workers give sites one name at once, in two spellings, just one gets it" {
  with_server(() => {
    (ana, ben) = (field_worker("ana"), field_worker("ben"))
    id = add_site(ana, "Pampa")
    statuses = simulate(only: [], () => tasks.map_index(2, i => {
      if i == 0 {
        ana.put("/sites/{id}", site_body("Virú", 0, 0)).status()
      } else {
        ben.post("/sites", site_body("Viru\u{301}", 0, 0)).status()
      }
    }))

    expect statuses == [200, 409] or statuses == [409, 201]
  })
}

test "a name whose key is as long as any is accepted" {
  with_server(() => expect post_style("\u{1d160}".repeat(200)).status() == 201)
}

// A reader would tell each of these from the others.
const different_names: [Str] = [
  "Ñawin Pukio", "Nawin Pukio", "ÑawinPukio", "Chavín de Huántar", "Q'eya-Ñawin", "Qeya Ñawin",
]

fn ways_to_type(letter: Char) -> List<Text> {
  match letter {
    ' ' => [" ", "  ", "\u{a0}", " \u{200b}", "\u{2800}"]
    'i' => ["i", "\u{131}"]
    'í' => ["í", "\u{131}\u{301}"]
    '\'' => ["'", "\u{2018}", "\u{2019}", "\u{2bc}"]
    '-' => ["-", "\u{2010}", "\u{2011}", "\u{2012}", "\u{2013}", "\u{2014}", "\u{2015}"]
    else => ["{letter}"]
  }
}

// A reader would take any of these for the same name.
fn respell(edit rng: Rng, name: Str) -> Text {
  var spelled = ""
  for letter in name.chars {
    forms = ways_to_type(letter)
    typed = forms[rng.below(forms.size)]
    cased = if rng.below(2) == 0 { unicode.upper(typed) } else { unicode.lower(typed) }
    spelled.add(if rng.below(2) == 0 { unicode.nfd(cased) } else { cased })
    if rng.below(20) == 0 { spelled.add("\u{ad}") }    // A soft hyphen, as pasted from a paper.
    if rng.below(20) == 0 { spelled.add("\u{fffc}") }  // Where the paper had a picture.
  }

  spelled
}

type Naming = style | chronology | site | rename_site | remove_site | restart

test "a name is refused exactly if another of its kind has it, however each is spelled" (
  seed: u64,
) {
  set_time_limit(5m)
  with_stored(in_c_locale, () => {
    (ana, rosa, plain) = (field_worker("ana"), researcher("rosa"), add_style(admin(), "Plain"))
    var rng = random.new(seed), styles = Set<Text>(), chronologies = Set<Text>()
    var sites = Map<Int, Text>()
    for _ in 0..30 {
      name = different_names[rng.below(different_names.size)]
      spelled = respell(edit rng, name)
      holder = sites.keys().first_where(id => sites[id] == name).map(id => id)
      match Naming.all[rng.below(Naming.all.size)] {
        :style => expect post_style(spelled).status() == if styles.add(name) { 201 } else { 409 }
        :chronology => {
          expect publish(rosa, spelled, [(plain, 1, 9)]).status()
            == if chronologies.add(name) { 201 } else { 409 }
        }
        :site => {
          reply = ana.post("/sites", site_body(spelled, 0, 0))
          expect reply.status() == if holder is none { 201 } else { 409 }
          if holder is none { sites[reply.int_at("id")] = name }
        }
        :rename_site => {
          id = rng.choice(sites.keys()) else continue
          is_free = holder is none or holder == id
          expect ana.put("/sites/{id}", site_body(spelled, 0, 0)).status()
            == if is_free { 200 } else { 409 }
          if is_free { sites[id] = name }
        }
        :remove_site => {
          id = holder else continue
          expect ana.delete("/sites/{id}").status() == 204
          _ = sites.swap_remove(id)
        }
        :restart => {
          scenarios.kill()
          scenarios.start([])
        }
      }
    }
  })
}

// ## Control characters and blanks

test "no kind of name can have any control character" {
  with_server(() => {
    (ana, rosa) = (field_worker("ana"), researcher("rosa"))
    _ = (add_site(ana, "Pampa"), add_style(ana, "Moche"))
    for code in 0..=0x9f {
      if 0x20 <= code < 0x7f { continue }
      for reply in send_as_each_name(ana, rosa, "Late{Char(u8(code))}Moche") {
        expect is_bad_request(reply, "name", "control character")
      }
    }
  })
}

const blanks: [Str] = [
  " ",
  "\u{a0}",
  "\u{3000}",
  "\u{2800}",
  "\u{ad}",
  "\u{200b}",
  "\u{3164}",
  "\u{feff}",
  "\u{fffc}",
]

test "no kind of name can be blank, but one with blanks between its letters is kept as typed" (
  seed: u64,
) {
  with_server(() => {
    (ana, rosa) = (field_worker("ana"), researcher("rosa"))
    _ = (add_site(ana, "Pampa"), add_style(ana, "Moche"))
    var rng = random.new(seed)
    for size in 1..=4 {
      blank = rng.sample(blanks, size).join("")
      for reply in send_as_each_name(ana, rosa, blank) {
        expect is_bad_request(reply, "name", "space")
      }

      name = "Q\u{2019}eya{blank}{size}"
      for reply in send_as_each_name(ana, rosa, name) { expect reply.text_at("name") == name }
    }
  })
}

// ## Names that are already stored

test "names that were stored earlier are taken, and twins among them are kept" {
  stored: [Sql] = [
    "insert into style (name) values ('Virú'), ('Viru\u{301}')",
    "insert into site values (1, 'Virú', 0, 0, 0, 0, ''), (2, 'Viru\u{301}', 0, 0, 0, 0, '')",
  ]

  with_stored(stored, migrations: 13, () => {
    ana = field_worker("ana")
    expect anonymous().get("/styles").int_at("items.size") == 2
    expect post_style("Vi\u{ad}rú").text_at("code") == "name_taken"
    expect ana.post("/sites", site_body("Vi\u{ad}rú", 0, 0)).text_at("code") == "name_taken"
    expect ana.put("/sites/2", site_body("Viru\u{301}", 1, 1)).status() == 200
    expect ana.put("/sites/2", site_body("Virú Viejo", 1, 1)).status() == 200
    expect ana.post("/sites", site_body("Vi\u{ad}rú", 0, 0)).status() == 409
  })
}

test "names and sources that would now be refused are still read, and are still taken" {
  stored: [Sql] = [
    "insert into style (name) values ('Moche' || chr(127)), ('\u{200b}')",
    "insert into style (name) values ('Q''eya'), ('Q\u{2019}eya')",
    "insert into site values (1, 'Huaca -8.1349', 0, 0, 0, 0, 'Looted')",
    """
      with added as (
        insert into chronology (name, source, style_count, published_by)
        values ('Long\u{2011}1', 'Pampa, -8.1349', 1, 1) returning id)
      insert into style_span select id, 1, 1, 9 from added
      """,
  ]

  with_stored(stored, () => {
    styles = anonymous().get("/styles")
    for i, name in ["Moche\u{7f}", "\u{200b}", "Q'eya", "Q\u{2019}eya"] {
      expect styles.text_at("items.{i}.name") == name
    }

    expect anonymous().get("/sites/1").text_at("name") == "Huaca -8.1349"
    expect anonymous().get("/chronologies/1").text_at("source") == "Pampa, -8.1349"
    expect admin().post("/chronologies/1/withdraw", "").status() == 204
    for twin in [
      post_style("Moche"),
      post_style("Q\u{2bc}eya"),
      publish(researcher("rosa"), "Long-1", [(1, 1, 9)]),
    ] {
      expect twin.text_at("code") == "name_taken"
    }

    ana = field_worker("ana")
    expect ana.put("/sites/1", site_body_without_notes("Huaca -8.1349", 1, 1)).status() == 400
    expect ana.put("/sites/1", site_body_without_notes("Huaca", 1, 1)).text_at("notes") == "Looted"
  })
}
