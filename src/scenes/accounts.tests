// Accounts and their tokens.
import json
import random
import sql
import server/test_db
import ../access { Role }
import ../main { admin_token, with_server, with_stored }
import ./helpers/calls { admin, field_worker, researcher, with_token }
import ./helpers/replies { refusal }
import ./helpers/rows { database_refuses }

with main

test "only an admin hands out tokens, and one that's replaced or revoked stops working" {
  with_server(() => {
    (ana, rosa) = (field_worker("ana"), researcher("rosa"))
    expect rosa.post("/accounts/2/token", "").status() == 403
    expect rosa.post("/accounts", `{"name":"eve","role":"admin"}`).status() == 403
    expect admin().get("/accounts").text_at("items.2.role") == "researcher"

    expect admin().post("/accounts/2/token", "").status() == 201
    expect admin().delete("/accounts/3/token").status() == 204
    for member in [ana, rosa] {
      expect member.post("/styles", `{"name":"Moche"}`).status() == 401
    }
  })
}

test "the first admin isn't told that ADMIN_TOKEN was revoked or replaced, when it still works" {
  with_server(() => {
    expect refusal(admin().delete("/accounts/1/token")) == "409 token_is_a_setting"
    expect admin().post("/accounts/1/token", "").status() == 409
    expect admin().get("/accounts").status() == 200
  })
}

test "a token that was handed out for the first admin stops working, and no other does" {
  stored: [Sql] = [
    "insert into account (name, role) values ('Ana', 'admin')",
    "update account set token_hash = sha256(name::bytea)",
  ]

  with_stored(stored, migrations: 14, () => {
    expect test_db.rows("select id from account where token_hash is not null") == [["2"]]
    expect database_refuses("update account set token_hash = 'x' where id = 1")
  })
}

// There's no such find, so a member gets 404 and anyone else 401.
fn signs_in(token: Str) -> Bool {
  with_token("holder", token).get("/finds/1/record").status() == 404
}

test "once any account's token is said to be replaced or revoked, no earlier one works" (
  seed: u64,
) {
  with_server(() => {
    for role in Role.all {
      _ = admin().post("/accounts", json.object().put("name", "Ana").put("role", role).finish())
    }

    // Each token that there has been, with its account and whether it should work.
    var rng = random.new(seed), tokens: List<(Text, Int, Bool)> = [(admin_token, 1, true)]
    for _ in 0..8 {
      id = rng.between(1, 1 + Role.all.size)
      path = "/accounts/{id}/token"
      reply = if rng.below(2) == 0 { admin().post(path, "") } else { admin().delete(path) }
      if reply.status() is 201 | 204 {
        for edit token in tokens {
          if token.1 == id { token.2 = false }
        }
      } else {
        expect id == 1
      }

      if reply.status() == 201 { tokens.push((reply.text_at("token"), id, true)) }
      for (token, _, should_work) in tokens { expect signs_in(token) == should_work }
    }
  })
}
