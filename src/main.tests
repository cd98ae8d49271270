import json
import server/access_test { Customer }
import server/db { Schema }
import server/request_search
import server/scenarios { anonymous }
import server/test_db
import ./scenes { admin, hire, seen, species_body, with_server }

with scenarios
with Keys, KeyChecks = scenes.test_keys()

test "only the health check needs no token" {
  with_server(() => {
    expect anonymous().get("/healthz").status() == 200
    expect anonymous().get("/regions").status() == 401
  })
}

test "it doesn't start without an ADMIN_TOKEN of 16 bytes" {
  is_set = each(false, true)
  test_db.run(main, database.Migrations.steps, autostart: false, () => {
    _ = Keys.known.swap_remove("ADMIN_TOKEN")
    if is_set { Keys.put("ADMIN_TOKEN", "x".repeat(15)) }
    ended = scenarios.run_command("")
    expect ended.exit_code == 2 and ended.stderr.contains("ADMIN_TOKEN")

    Keys.put("ADMIN_TOKEN", "x".repeat(16))
    scenarios.start([])
    scenarios.wait_for(10s, () => anonymous().get("/healthz").end is :status(200))
    expect scenes.with_token("admin", "x".repeat(16)).get("/regions").status() == 200
  })
}

test "only an admin hands out tokens, and a new token ends the last one" {
  with_server(() => {
    tam = hire("tam", "taxonomist")
    expect anonymous().post("/regions", `{"name":"North"}`).status() == 401
    expect tam.post("/accounts/2/token", "").status() == 403
    expect admin().post("/accounts/2/token", "").status() == 201
    expect tam.post("/regions", `{"name":"North"}`).status() == 401
  })
}

// Takes a sighting through a lump, a split and a review, and leaves another for a reviewer. It also
// withdraws a revision and corrects a depth.
fn set_up_team(name: Str) -> Customer {
  (tam, rae) = (hire("{name} tam", "taxonomist"), hire("{name} rae", "reviewer"))
  dee = hire("{name} dee", "diver")
  region = tam.post("/regions", json.object().put("name", name).finish()).int_at("id")
  site = tam.post("/sites", scenes.site_body(name, region)).int_at("id")
  here = [scenes.range(region, 0, 9)]
  species_id = tam.post("/species", species_body(name, here)).int_at("id")
  _ = dee.post("/surveys", scenes.survey_body(site, [seen(name, 5, 2), seen(name, 6, 1)]))
  successors = [species_body("{name} alta", here), species_body("{name} ima", here)]
  falsa = species_body("{name} falsa", here)
  falsa_id = tam.post("/species", falsa).int_at("id")
  redescription = scenes.revision_body("redescription", [falsa_id], [falsa])
  mistake = tam.post("/revisions", redescription).int_at("id")
  expect tam.post("/revisions/{mistake}/withdrawal", `{"reason":"A slip"}`).status() == 200
  other_id = tam.post("/revisions", redescription).int_at("successor_ids.0")
  lump = scenes.revision_body("lump", [species_id, other_id], [species_body(name, here)])
  lumped_id = tam.post("/revisions", lump).int_at("successor_ids.0")
  _ = tam.post("/revisions", scenes.revision_body("split", [lumped_id], successors))
  queue = rae.get("/reviews?site_id={site}")
  decision = scenes.decision(queue.int_at("items.0.candidates.0.id"), version: 3)
  expect rae.post("/sightings/{queue.int_at("items.0.id")}/decision", decision).status() == 204
  correction = scenes.correction(7, version: 3)
  expect rae.post("/sightings/{queue.int_at("items.1.id")}/depth", correction).status() == 204
  Customer {
    people: [tam, rae, dee],
    staff: [admin()],
    staff_only: ["POST /accounts/*"],
    never_changes: [
      ([tam, rae, dee], "select account::text from account order by id"),
      ([rae, dee], "select * from species order by id"),
      ([rae, dee], "select * from species_range order by 1, 2, 3, 4"),
      ([rae, dee], "select * from withdrawal order by id"),
      ([dee], "select * from identification where reviewer_id is not null order by 1, 2"),
    ],
    refused: [
      (rae, "POST /* except /surveys /sightings/:id/decision /sightings/:id/depth"),
      (dee, "POST /* except /surveys"),
      (dee, "GET /reviews /accounts"),
    ],
  }
}

// This finds each route by itself, including any that are added later.
test "each role is refused what isn't its job" {
  set_time_limit(5m)
  access_test.run(with_server, set_up_team, [:shared("/*")], read_rows: test_db.rows)
}

test "no request breaks one of the database's rules, panics or gets a 500" (
  seed: request_search.Seed,
) {
  set_time_limit(5m)
  request_search.run(with_server, seed, set_up_team, except: ["/accounts/*"], requests: 300)
}
