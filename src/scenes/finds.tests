// Entering and removing finds.
import tasks
import server/scenarios { anonymous }
import ../main { with_server }
import ./helpers/calls { add_site, add_style, admin, field_worker, post_find, researcher }
import ./helpers/replies { refusal }
import ./helpers/surveys { chimu, just_styles, wari, with_survey }

with main

test "only field workers enter and remove finds, and only members read their notes" {
  with_server(() => {
    (ana, rosa) = (field_worker("ana"), researcher("rosa"))
    (site, style) = (add_site(ana, "Pampa"), add_style(ana, "Moche"))
    for other in [rosa, admin()] { expect post_find(other, site, style).status() == 403 }
    expect post_find(ana, site + 1, style).status() == 404
    expect post_find(ana, site, style + 1).status() == 400
    id = post_find(ana, site, style, "By the north wall").int_at("id")

    expect anonymous().get("/sites/{site}/finds").json_at("items")
      == `[{"id":1,"site_id":1,"style_id":1}]`
    expect anonymous().get("/finds/{id}/record").status() == 401
    expect rosa.get("/finds/{id}/record").text_at("notes") == "By the north wall"
    expect rosa.get("/finds/{id}/record").int_at("recorded_by") == 2

    expect ana.delete("/sites/{site}").status() == 409
    expect rosa.delete("/finds/{id}").status() == 403
    expect ana.delete("/finds/{id}").status() == 204
    expect anonymous().get("/sites/{site}/finds").int_at("items.size") == 0
  })
}

test "a find that's sent again after a lost reply is counted once" {
  with_server(() => {
    ana = field_worker("ana")
    (site, style) = (add_site(ana, "Pampa"), add_style(ana, "Moche"))
    retrying = ana.with_header("idempotency-key", "bag-17")
    _ = simulate(only: [:lost_reply], () => post_find(retrying, site, style))
    expect post_find(retrying, site, style).status() == 201
    expect ana.get("/sites/{site}/finds").int_at("items.size") == 1
  })
}

test "a key that's sent again gets the first reply, and is refused with another find" {
  with_survey(just_styles, () => {
    ben = field_worker("ben")
    (west, retrying) = (add_site(ben, "West"), ben.with_header("idempotency-key", "bag-17"))
    (first, second) = (post_find(retrying, west, wari), post_find(retrying, west, wari))
    expect first.status() == 201 and second.status() == 201 and second.body == first.body
    expect refusal(post_find(retrying, west, chimu)) == "409 key_reused"
    expect anonymous().get("/sites/{west}/finds").int_at("items.size") == 1
  })
}

test "a find needs a known site and then a known style, and keeps its site from being removed" {
  with_survey(just_styles, () => {
    ben = field_worker("ben")
    east = add_site(ben, "East")
    expect post_find(ben, 99, 99).status() == 404
    expect refusal(post_find(ben, east, 99)) == "400 unknown_style"
    expect post_find(ben, east, wari).status() == 201
    expect refusal(ben.delete("/sites/{east}")) == "409 has_finds"
  })
}

test "a site isn't removed from under a find that's entered at the same time" {
  with_server(() => {
    (ana, ben) = (field_worker("ana"), field_worker("ben"))
    (site, style) = (add_site(ana, "Pampa"), add_style(ana, "Moche"))
    statuses = simulate(only: [], () => tasks.map_index(2, i => {
      if i == 0 {
        post_find(ana, site, style).status()
      } else {
        ben.delete("/sites/{site}").status()
      }
    }))

    expect statuses == [201, 409] or statuses == [404, 204]
  })
}
