// What replacing a token does to the writes that were sent with it. These are on the small reef.
import keys
import tasks
import server/scenarios { Reply, TestClient }
import server/test_db
import ./scenes { admin, hire, seen }
import ./small_reef { alta_id, ficta, split, split_body, species_at, una, una_id, with_reef }
import ./statements { hold }

with scenarios
with Keys, keys.KeyChecks = scenes.test_keys()

fn a_redescription() -> Text {
  scenes.revision_body("redescription", [una_id], [species_at(una, 0, 25)])
}

fn a_survey() -> Text { scenes.survey_body(1, [seen(una, 5, 1)]) }

fn post_after(delay: Duration, caller: TestClient, path: Str, body: Str) -> Reply {
  _ = tasks.sleep(delay)
  caller.post(path, body)
}

// Expects the old token to end at once, and returns a client with the new one.
fn replace(id: Int, old_client: TestClient) -> TestClient {
  start = Clock.monotonic()
  reply = admin().post("/accounts/{id}/token", "")
  expect reply.status() == 201 and Clock.monotonic() - start < 1s
  expect old_client.get("/surveys").status() == 401
  scenes.with_token("account {id}", reply.text_at("token"))
}

test "tokens are replaced during a split, which finishes, and their waiting writes are refused" {
  with_reef(() => {
    _ = scenes.log(1, [seen(ficta, 5, 1)])
    (tam, tia) = (hire("tam", "taxonomist"), hire("tia", "taxonomist"))
    (dee, dan) = (hire("dee", "diver"), hire("dan", "diver"))
    (renewed, _, split, redescription, refused, saved) = tasks.all(
      () => {
        _ = tasks.sleep(3s)
        clients = [replace(2, tam), replace(3, tia), replace(4, dee)]
        expect admin().get("/revisions").int_at("items.size") == 0
        clients
      },
      () => hold("select from sighting for update", seconds: 10),
      () => post_after(1s, tam, "/revisions", split_body()),
      () => post_after(2s, tia, "/revisions", a_redescription()),
      () => post_after(2s, dee, "/surveys", a_survey()),
      () => post_after(2s, dan, "/surveys", a_survey()),
    )

    expect split.status() == 201 and saved.status() == 201
    expect redescription.status() == 401 and refused.status() == 401
    revisions = admin().get("/revisions")
    expect revisions.int_at("items.size") == 1 and revisions.int_at("items.0.taxonomist_id") == 2
    surveys = admin().get("/surveys")
    expect surveys.int_at("items.size") == 2 and surveys.int_at("items.1.diver_id") == 5

    expect renewed[1].post("/revisions", a_redescription()).status() == 201
    expect renewed[2].post("/surveys", a_survey()).status() == 201
  })
}

// A valid request for each route that writes, once `with_ada` has set the scene.
fn writes() -> List<(Text, Text)> {
  [
    ("/surveys", a_survey()),
    ("/sightings/1/decision", scenes.decision(alta_id, version: 2)),
    ("/sightings/1/depth", scenes.correction(7, version: 2)),
    ("/species", species_at("Acropora nova", 0, 5)),
    ("/revisions", a_redescription()),
    ("/revisions/1/withdrawal", `{"reason":"A slip"}`),
    ("/regions", `{"name":"South"}`),
    ("/sites", scenes.site_body("Lagoon", 1)),
    ("/accounts", `{"name":"mal","role":"admin"}`),
    ("/accounts/3/token", ""),
  ]
}

// This many of those, from the first, take a turn.
const turn_takers = 6

// Ficta has been split. Ada is an admin with account 2, and account 3 is a diver's.
fn with_ada(scene: fn(TestClient)) {
  with_reef(() => {
    _ = scenes.log(1, [seen(ficta, 5, 1)])
    _ = split()
    ada = hire("ada", "admin")
    _ = hire("dee", "diver")
    scene(ada)
  })
}

// Leaves out ada's account, and the surveys that `fill_the_connections` sends.
fn stored() -> List<List<Text?>> {
  test_db.rows("""
    select account::text from account where id <> 2
    union all select survey::text from survey where diver_id <> 1
    union all select identification::text from identification
    union all select species::text from species
    union all select revision::text from revision
    union all select withdrawal::text from withdrawal
    union all select region::text from region
    union all select site::text from site order by 1
    """)
}

// These wait for their turn, and take every connection that the server has for writes.
fn fill_the_connections() {
  _ = tasks.map_index(14, _ => post_after(100ms, admin(), "/surveys", scenes.survey_body(1, [])))
}

// As another copy of the server would, while this one has no connection to spare.
fn replace_adas_token() {
  expect statements.broken_rule(["update account set token_hash = 'new' where id = 2"]) is none
}

test "a write that's waiting when its token is replaced gets 401, and any other is saved" {
  set_time_limit(2m)
  (index, is_replaced) = (each(0..writes().size), each(true, false))
  (path, body) = writes()[index]
  waits_for_a_connection = index >= turn_takers or each(true, false)
  with_ada(ada => {
    before = stored()
    (reply, _, _, _) = tasks.all(
      () => post_after(1s, ada, path, body),
      () => hold(statements.lock_the_turn(), seconds: 3),
      () => if waits_for_a_connection { fill_the_connections() },
      () => {
        _ = tasks.sleep(2s)
        if is_replaced { replace_adas_token() }
      },
    )

    expect if is_replaced { reply.status() == 401 } else { reply.status() is 200 | 201 | 204 }
    expect (stored() == before) == is_replaced
  })
}

// If the body takes several seconds, the library signs in again before the handler starts. It then
// asks for a retry, which is what gets the 401.
test "a write whose token is replaced while its body arrives is refused" {
  (path, body) = writes()[each(0..writes().size)]
  (sending, status) = each((1s, 401), (10s, 503))
  with_ada(ada => {
    before = stored()
    (reply, _) = tasks.all(
      () => ada.with_slow_body(sending).post(path, body + " ".repeat(10)),
      () => {
        _ = tasks.sleep(300ms)
        _ = replace(2, ada)
      },
    )

    expect reply.status() == status and stored() == before
  })
}

// Each of these has saved a row that names ada's account by the time that it's held up.
test "replacing a token doesn't wait for a write that's under way with it, which finishes" {
  (path, body, status) = each(
    ("/surveys", a_survey(), 201),
    ("/revisions", a_redescription(), 201),
    ("/revisions/1/withdrawal", `{"reason":"A slip"}`, 200),
  )
  with_ada(ada => {
    _ = scenes.log(1, [seen(una, 5, 1)])
    (reply, _, _) = tasks.all(
      () => post_after(1s, ada.with_header("idempotency-key", "once"), path, body),
      () => hold("lock table identification in share mode", seconds: 5),
      () => {
        _ = tasks.sleep(2s)
        _ = replace(2, ada)
      },
    )

    expect reply.status() == status
  })
}

test "a retry with a new token is still the same write" {
  with_ada(ada => {
    first = ada.with_header("idempotency-key", "slate 1").post("/surveys", a_survey())
    renewed = replace(2, ada).with_header("idempotency-key", "slate 1")
    expect first.status() == 201 and renewed.post("/surveys", a_survey()).body == first.body
    expect admin().get("/surveys").int_at("items.size") == 2
  })
}
