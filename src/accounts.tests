import json
import keys
import server/scenarios { anonymous, as_user }
import server/test_db
import ./scenes { admin, hire, ids, with_server }

with scenarios
with Keys, keys.KeyChecks = scenes.test_keys()

fn account_body(role: Role) -> Text { json.object().put("name", "mal").put("role", role).finish() }

test "nobody below an admin adds an account, or takes anyone's token" {
  with_server(() => {
    refused = [
      (hire("dee", "diver"), 403),
      (hire("rae", "reviewer"), 403),
      (hire("tam", "taxonomist"), 403),
      (anonymous(), 401),
      (as_user("mal").with_header("authorization", "Bearer a token that nobody issued"), 401),
    ]
    before = test_db.rows("select account::text from account order by id")
    for (caller, status) in refused {
      for role in Role.all {
        expect caller.post("/accounts", account_body(role)).status() == status
      }

      for id in 1..=4 {
        expect caller.post("/accounts/{id}/token", "").status() == status
      }
    }

    expect test_db.rows("select account::text from account order by id") == before
  })
}

test "an account can do its own role's job and those below it, and no more" {
  with_server(() => {
    for (role, statuses) in [
      ("diver", [200, 403, 403, 403]),
      ("reviewer", [200, 200, 403, 403]),
      ("taxonomist", [200, 200, 201, 403]),
      ("admin", [200, 200, 201, 201]),
    ] {
      hired = hire(role, role)
      replies = [
        hired.get("/surveys"),
        hired.get("/reviews"),
        hired.post("/regions", json.object().put("name", role).finish()),
        hired.post("/accounts", account_body(:diver)),
      ]
      expect replies.map(reply => reply.status()) == statuses
    }
  })
}

test "an account needs a known role, and a token needs an account" {
  with_server(() => {
    for body in [`{"name":"mal"}`, `{"name":"mal","role":"owner"}`, `{"name":"","role":"diver"}`] {
      expect admin().post("/accounts", body).status() == 400
    }

    expect admin().post("/accounts/2/token", "").status() == 404
  })
}

test "the first admin's token is the setting, so no route can replace it" {
  with_server(() => {
    refusal = admin().post("/accounts/1/token", "")
    expect refusal.status() == 409 and refusal.text_at("code") == "token_is_a_setting"
  })
}

test "a reviewer sees whose each account is, and nothing more" {
  with_server(() => {
    (rae, dee) = (hire("rae", "reviewer"), hire("dee", "diver"))
    listed = rae.get("/accounts")
    expect listed.status() == 200
    expect listed.json_at("items")
      == `[{"id":1,"name":"admin","role":"admin"},{"id":2,"name":"rae","role":"reviewer"},`
        + `{"id":3,"name":"dee","role":"diver"}]`
    expect dee.get("/accounts").status() == 403 and anonymous().get("/accounts").status() == 401

    for _ in 0..100 {
      expect admin().post("/accounts", account_body(:diver)).status() == 201
    }

    first = rae.get("/accounts")
    last = rae.get("/accounts?after={first.text_at("next")}")
    expect ids(first) == List.filled_by(100, i => i + 1) and ids(last) == [101, 102, 103]
  })
}

test "each account that a record names is on the list, for any role but a diver's" {
  role = each("reviewer", "taxonomist", "admin")
  with_server(() => {
    _ = scenes.Reef.set_up()
    (dee, rae, tam) = (hire("dee", "diver"), hire("rae", "reviewer"), hire("tam", "taxonomist"))
    (tia, asking) = (hire("tia", "taxonomist"), hire("ask", role))
    vera = scenes.species_body("vera", [scenes.range(1, 0, 30)])
    _ = dee.post("/surveys", scenes.survey_body(1, [scenes.seen("ficta", 5, 1)]))
    _ = rae.post("/sightings/1/depth", scenes.correction(6, version: 1))
    _ = tam.post("/revisions", scenes.revision_body("redescription", [2], [vera]))
    _ = tia.post("/revisions/1/withdrawal", `{"reason":"A slip"}`)

    // A new token moves the row in its table, but not on the list.
    expect admin().post("/accounts/2/token", "").status() == 201
    listed = asking.get("/accounts")
    expect ids(listed) == [1, 2, 3, 4, 5, 6]
    for (path, field, name) in [
      ("/surveys/1", "diver_id", "dee"),
      ("/sightings/1", "history.1.reviewer_id", "rae"),
      ("/revisions", "items.0.taxonomist_id", "tam"),
      ("/revisions", "items.0.withdrawal.taxonomist_id", "tia"),
    ] {
      expect listed.text_at("items.{asking.get(path).int_at(field) - 1}.name") == name
    }
  })
}
