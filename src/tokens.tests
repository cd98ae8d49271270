// What replacing a token does to the writes that were sent with it.
import json
import keys
import sql
import tasks
import server/db
import server/scenarios { Reply, TestClient }
import server/test_db
import ./scenes { admin, hire, range, revision_body, seen, species_body, with_server }

with scenarios
with Keys, keys.KeyChecks = scenes.test_keys()

// Ficta is species 1 and una is 2. Sighting 1 is of ficta.
fn set_up() {
  _ = scenes.add_site("Wall", scenes.add_region("North"))
  _ = scenes.add_species("Acropora ficta", [range(1, 0, 30)])
  _ = scenes.add_species("Porites una", [range(1, 0, 20)])
  _ = scenes.log(1, [seen("Acropora ficta", 5, 1)])
}

fn split_body() -> Text {
  (alta, ima) = ([range(1, 0, 15)], [range(1, 10, 30)])
  revision_body(
    "split",
    [1],
    [species_body("Acropora alta", alta), species_body("Acropora ima", ima)],
  )
}

fn redescription_body() -> Text {
  revision_body("redescription", [2], [species_body("Porites una", [range(1, 0, 25)])])
}

fn survey_body() -> Text { scenes.survey_body(1, [seen("Porites una", 5, 1)]) }

// A scene's statements take no time. So to keep a write running, this holds a lock that it needs.
// It asks again every second, since a transaction that's idle for longer is ended.
fn hold(lock: sql.Statement, seconds: Int) {
  with db.Pool = db.new_pool(), db.Db = test_db.of_scene() {
    db.transaction_no_retry(tx => {
      for _ in 0..seconds {
        _ = tx.execute_and_count(lock)
        _ = tasks.sleep(1s)
      }
    })
  }
}

fn post_after(delay: Duration, caller: TestClient, path: Str, body: Str) -> Reply {
  _ = tasks.sleep(delay)
  caller.post(path, body)
}

// Expects the old token to end at once, and returns a client with the new one.
fn replace(id: Int, old_client: TestClient) -> TestClient {
  start = Clock.monotonic()
  reply = admin().post("/accounts/{id}/token", "")
  expect reply.status() == 201 and Clock.monotonic() - start < 1s
  expect old_client.get("/surveys").status() == 401
  scenes.with_token("account {id}", reply.text_at("token"))
}

test "tokens are replaced during a split, which finishes, and their waiting writes are refused" {
  with_server(() => {
    set_up()
    (tam, tia) = (hire("tam", "taxonomist"), hire("tia", "taxonomist"))
    (dee, dan) = (hire("dee", "diver"), hire("dan", "diver"))
    (renewed, _, split, redescription, refused, saved) = tasks.all(
      () => {
        _ = tasks.sleep(3s)
        clients = [replace(2, tam), replace(3, tia), replace(4, dee)]
        expect admin().get("/revisions").int_at("items.size") == 0
        clients
      },
      () => hold("select from sighting for update", seconds: 10),
      () => post_after(1s, tam, "/revisions", split_body()),
      () => post_after(2s, tia, "/revisions", redescription_body()),
      () => post_after(2s, dee, "/surveys", survey_body()),
      () => post_after(2s, dan, "/surveys", survey_body()),
    )

    expect split.status() == 201 and saved.status() == 201
    expect redescription.status() == 401 and refused.status() == 401
    revisions = admin().get("/revisions")
    expect revisions.int_at("items.size") == 1 and revisions.int_at("items.0.taxonomist_id") == 2
    surveys = admin().get("/surveys")
    expect surveys.int_at("items.size") == 2 and surveys.int_at("items.1.diver_id") == 5

    expect renewed[1].post("/revisions", redescription_body()).status() == 201
    expect renewed[2].post("/surveys", survey_body()).status() == 201
  })
}
