// Text that the public reads may not have a coordinate.
import json
import random
import server/scenarios { anonymous }
import ../main { with_server }
import ./helpers/calls {
  add_site, add_style, admin, field_worker, post_find, post_style, publish, researcher,
  send_as_each_name, site_body,
}
import ./helpers/replies { is_bad_request }

with main

test "a name that has a coordinate is refused" {
  with_server(() => {
    (ana, rosa) = (field_worker("ana"), researcher("rosa"))
    (pampa, moche) = (add_site(ana, "Pampa"), add_style(ana, "Moche"))
    listed = anonymous().get("/sites").body
    for reply in [
      ana.post("/sites", site_body("Huaca -8.134900, -78.990800", 0, 0)),
      ana.put("/sites/{pampa}", site_body("Huaca 8.1349 S", 0, 0)),
      post_style("Ware 78.9908"),
      publish(rosa, "Ware 78.9908", [(moche, 1, 9)]),
    ] {
      expect is_bad_request(reply, "name", "coordinate")
    }

    expect anonymous().get("/sites").body == listed
    expect ana.post("/sites", site_body("PV23-1.125", 0, 0)).status() == 201
  })
}

test "a source that has a coordinate is refused, but it may have a DOI" {
  with_server(() => {
    rosa = researcher("rosa")
    styles = [(add_style(rosa, "Moche"), 1, 9)]
    for source in [
      "C14 from Pampa, -8.134900, -78.990800",
      "doi:10.1017/laq.2019.1234 at -8.1349",
    ] {
      expect is_bad_request(publish(rosa, "Long", styles, source), "source", "coordinate")
    }

    cited = "doi:10.1017/laq.2019.1234, pp. 12-30, for 2.500 to 1.800 a.C."
    expect publish(rosa, "Long", styles, cited).status() == 201
  })
}

test "a name or a source that also breaks another rule is refused for that one" {
  with_server(() => {
    rosa = researcher("rosa")
    expect is_bad_request(post_style("Ware\n8.1349"), "name", "control character")
    cited = publish(rosa, "Long", [(add_style(rosa, "Moche"), 1, 9)], "8.1349 ".repeat(300))
    expect is_bad_request(cited, "source", "2000")
  })
}

// What may come just before a number. None of these leaves it inside a DOI.
const lead_ins: [Str] = [
  "",
  "Huaca ",
  "Ñ",
  "(",
  "lat=",
  "1.",
  "10./",
  "10.1 /",
  "10.1x/",
  "11.5/",
  "10,17/",
  "10.1017/laq.2019.1234 ",
  "https://doi.org/10.5/1.23456\u{a0}",
  "10.1/a (10.2307/2.971234) ",
]

const endings: [Str] = ["", "°S", ".", ")", " S", " 10.1017/laq.2019.1234", ";doi:10.1017/laq"]

test "wherever a member writes a number, the public reads it only if it has under four places" (
  seed: u64,
) {
  set_time_limit(5m)
  with_server(() => {
    (ana, rosa) = (field_worker("ana"), researcher("rosa"))
    (site, style) = (add_site(ana, "Pampa"), add_style(ana, "Moche"))
    var rng = random.new(seed)
    for places in 1..=7 {
      number = "{rng.between(-179, 179)}.{rng.below(Int(10).pow(places)).zero_pad(places)}"
      text = "{lead_ins[rng.below(lead_ins.size)]}{number}{endings[rng.below(endings.size)]}"
      for reply in send_as_each_name(ana, rosa, text) {
        expect if places < 4 {
          reply.status() is 200 | 201
        } else {
          is_bad_request(reply, "name", "coordinate")
        }
      }

      cited = publish(rosa, "Cited {places}", [(style, 1, 9)], "10.1017/laq\n{text}")
      expect if places < 4 {
        cited.status() == 201
      } else {
        is_bad_request(cited, "source", "coordinate")
      }

      // Only members read these.
      account = json.object().put("name", text).put("role", "admin").finish()
      expect admin().post("/accounts", account).status() == 201
      expect ana.post("/sites", site_body("Site {places}", 0, 0, text)).status() == 201
      expect post_find(ana, site, style, text).status() == 201

      for path in ["/styles", "/sites", "/chronologies"] {
        expect anonymous().get(path).contains("{text}\"") == (places < 4)
      }
    }
  })
}
