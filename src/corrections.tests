// These are on the small reef. The slate is survey 1, and has sightings 1 to 3.
import keys
import sql
import tasks
import server/scenarios { Reply, TestClient }
import ./ranges { Depth }
import ./releases { with_upgrade_from }
import ./scenes { admin, bodies, correction, hire, identified, of_each_sighting, revise }
import ./small_reef { alta_id, ima_id, log_slate, redescribe, split, split_body, species_at }

with scenarios
with Keys, keys.KeyChecks = scenes.test_keys()

// The scene is given a reviewer, who has account 2.
fn with_slate(scene: fn(TestClient)) {
  small_reef.with_reef(() => {
    _ = log_slate()
    scene(hire("rae", "reviewer"))
  })
}

fn correct(by: TestClient, id: Int, depth_m: Depth, version: Int) -> Reply {
  by.post("/sightings/{id}/depth", correction(depth_m, version))
}

// What the slate's sightings are now, without the genus.
fn slate() -> List<Text> { identified(1).map(name => name.replace("Acropora ", "")) }

test "a corrected depth is shown beside the diver's, and is in the history" {
  with_slate(rae => {
    paths = ["/sites/1/species", "/sightings/2", "/sightings/3"]
    before = bodies(paths)
    expect correct(rae, 1, 20, version: 1).status() == 204
    expect bodies(paths) == before
    expect admin().get("/sites/1/species").int_at("colonies") == 14

    expect of_each_sighting(1, "depth_m") == ["20.0", "12.0", "25.0"]
    expect of_each_sighting(1, "written_depth_m") == ["5.0", "12.0", "25.0"]
    expect of_each_sighting(1, "version") == ["2", "1", "1"]
    expect of_each_sighting(1, "colonies") == ["3", "4", "7"]
    expect slate() == ["ficta", "ficta", "ficta"]

    shown = admin().get("/sightings/1")
    expect shown.json_at("depth_m") == "20.0" and shown.json_at("written_depth_m") == "5.0"
    expect shown.int_at("version") == 2 and shown.int_at("colonies") == 3
    expect shown.text_at("written_name") == "Acropora ficta" and shown.int_at("species.id") == 1
    expect shown.int_at("history.size") == 2 and not shown.json_at("history.0").contains("depth")
    expect shown.text_at("history.1.status") == "firm"
    expect shown.json_at("history.1.possible_species") == `[{"id":1,"name":"Acropora ficta"}]`
    expect shown.json_at("history.1")
      .ends_with(`"reviewer_id":2,"note":"Misread slate","old_depth_m":5.0,"new_depth_m":20.0}`)
  })
}

test "a later split goes by the corrected depth" {
  with_slate(rae => {
    expect correct(rae, 1, 20, version: 1).status() == 204
    revised = admin().post("/revisions", split_body())
    expect revised.status() == 201
    expect revised.int_at("reassigned") == 2 and revised.int_at("undecided") == 1

    listed = admin().get("/sites/1/species")
    expect listed.int_at("firm.size") == 1 and listed.int_at("undecided.size") == 1
    expect listed.int_at("firm.0.species.id") == ima_id and listed.int_at("firm.0.colonies") == 10
    expect listed.int_at("undecided.0.colonies") == 4 and slate() == ["ima", "alta|ima?", "ima"]

    queue = rae.get("/reviews")
    expect queue.int_at("items.size") == 1 and queue.int_at("items.0.id") == 2
    expect queue.json_at("items.0.written_depth_m") == "12.0"
    expect not admin().get("/sightings/1").json_at("history.2").contains("depth")
  })
}

test "a correction needs the sighting's version, and then another depth" {
  with_slate(rae => {
    expect correct(rae, 1, 20, version: 1).status() == 204
    for reply in [correct(rae, 1, 21, version: 1), correct(rae, 1, 20, version: 1)] {
      expect reply.status() == 409 and reply.text_at("code") == "stale"
    }

    same = rae.post("/sightings/1/depth", `{"depth_m":20.0,"version":2,"note":"Again"}`)
    expect same.status() == 422 and same.text_at("code") == "same_depth"
    expect correct(rae, 1, 5, version: 2).status() == 204

    shown = admin().get("/sightings/1")
    expect shown.int_at("version") == 3
    expect shown.json_at("depth_m") == "5.0" and shown.json_at("written_depth_m") == "5.0"
    for (entry, from, to) in [(1, "5.0", "20.0"), (2, "20.0", "5.0")] {
      expect shown.json_at("history.{entry}.old_depth_m") == from
      expect shown.json_at("history.{entry}.new_depth_m") == to
    }
  })
}

test "the diver's own species stays firm outside its ranges" {
  with_slate(_ => {
    expect correct(admin(), 3, 40, version: 1).status() == 204
    expect slate() == ["ficta", "ficta", "ficta"]
  })
}

test "a reviewer's decision outlasts a correction, whatever the depth" {
  with_slate(rae => {
    _ = split()
    expect rae.post("/sightings/2/decision", scenes.decision(ima_id, version: 2)).status() == 204
    expect correct(rae, 2, 13.5, version: 2).text_at("code") == "stale"
    expect correct(rae, 2, 13.5, version: 3).status() == 204

    shown = admin().get("/sightings/2")
    expect shown.int_at("version") == 4 and shown.text_at("species.name") == "Acropora ima"
    expect shown.text_at("history.2.note") == "From the photo"
    expect not shown.json_at("history.2").contains("depth")
    expect correct(rae, 2, 2, version: 4).status() == 204 and slate()[1] == "ima"
  })
}

test "a correction needs a reviewer, a sighting, a depth that a survey could have, and a note" {
  with_slate(rae => {
    before = admin().get("/sightings/1").body
    expect correct(hire("dee", "diver"), 1, 20, version: 1).status() == 403
    expect correct(rae, 9, 20, version: 1).status() == 404
    good = correction(20, version: 1)
    bad_depths = ["-0.1", "4.55", "11000.1"].map(depth => good.replace("20.0", depth))
    bad_notes = ["", "é".repeat(2001)].map(note => good.replace("Misread slate", note))
    for body in bad_depths + bad_notes {
      expect rae.post("/sightings/1/depth", body).status() == 400
    }

    expect admin().get("/sightings/1").body == before
    expect correct(rae, 1, 0, version: 1).status() == 204
    expect correct(rae, 1, 11_000, version: 2).status() == 204
  })
}

// Ficta and the slate, as they were stored before there were corrections.
const rows_with_the_slate: Sql = """
  do $$ begin
  insert into region values (1, 'North', 'north');
  insert into site values (1, 1, 'Wall', 'wall');
  insert into species (name, name_key, range_count) values ('Acropora ficta', 'acropora ficta', 1);
  insert into species_range values (1, 1, 0, 30);
  insert into survey (site_id, diver_id, surveyed_on, colonies) values (1, 1, '2019-06-14', 14);
  insert into sighting (survey_id, written_name, depth_m, colonies, is_firm, species_ids)
  select 1, 'Acropora ficta', depth_m, colonies, true, array[1]
  from (values (5, 3), (12, 4), (25, 7)) as slate (depth_m, colonies);
  insert into identification select id, 1, true, array[1] from sighting;
  end $$
  """

test "a sighting from before corrections is corrected, and only once for one key" {
  with_upgrade_from(:before_corrections, rows_with_the_slate, () => {
    expect of_each_sighting(1, "written_depth_m") == ["5.0", "12.0", "25.0"]
    retrying = hire("rae", "reviewer").with_header("idempotency-key", "the correction")
    for _ in 0..2 { expect correct(retrying, 2, 21, version: 1).status() == 204 }

    expect of_each_sighting(1, "version") == ["1", "2", "1"]
  })
}

test "a sighting that a split judged by the wrong depth is judged again, in the same entry" {
  with_slate(rae => {
    _ = split()
    steps: List<(Depth, Text)> = [(25, "ima"), (12, "alta|ima?"), (9.9, "alta"), (40, "alta|ima?")]
    for i, (depth_m, now) in steps {
      expect correct(rae, 1, depth_m, version: 2 + i).status() == 204
      expect slate() == [now, "alta|ima?", "ima"]
      expect rae.get("/reviews").int_at("items.size") == if now.ends_with("?") { 2 } else { 1 }
    }

    queue = rae.get("/reviews")
    expect queue.json_at("items.0.depth_m") == "40.0"
    expect queue.json_at("items.0.candidates.0.fits") == "false"
    expect of_each_sighting(1, "version") == ["6", "2", "2"]
  })
}

test "a correction isn't a decision, so a withdrawal gives the diver's species back" {
  with_slate(rae => {
    _ = split()
    expect rae.post("/sightings/2/decision", scenes.decision(ima_id, version: 2)).status() == 204
    expect correct(rae, 1, 40, version: 2).status() == 204
    expect correct(rae, 2, 40, version: 3).status() == 204
    expect scenes.withdraw(1).body == `{"firm":2,"undecided":1}`
    expect slate() == ["ficta", "ficta?", "ficta"]

    // The reviewer chose a withdrawn species, so the second still goes by ficta's ranges.
    expect correct(rae, 2, 30, version: 5).status() == 204 and slate()[1] == "ficta"
  })
}

test "a withdrawal doesn't bring back what the wrong depth gave" {
  with_slate(rae => {
    _ = split()
    expect revise("lump", [alta_id, ima_id], [species_at("Acropora lata", 0, 30)]).status() == 201
    for (id, depth_m) in [(1, Depth(25)), (2, Depth(5)), (3, Depth(12))] {
      expect correct(rae, id, depth_m, version: 3).status() == 204
    }

    expect slate() == ["lata", "lata", "lata"]
    expect scenes.withdraw(2).status() == 200 and slate() == ["ima", "alta", "alta|ima?"]
  })
}

test "a correction goes through revisions that the wrong depth avoided, which can be withdrawn" {
  with_slate(rae => {
    _ = split()
    expect redescribe(alta_id, "Acropora summa", 0, 4).status() == 201
    expect correct(rae, 3, 2.5, version: 2).status() == 204
    expect slate() == ["summa?", "ima|summa?", "summa"]
    expect scenes.withdraw(2).status() == 200 and slate() == ["alta", "alta|ima?", "alta"]
  })
}

test "when two reviewers correct at once, the second is told" {
  with_slate(rae => {
    _ = split()
    statuses = simulate(only: [], () => tasks.map_index(2, i => {
      correct(rae, 2, if i == 0 { 5 } else { 25 }, version: 2).status()
    }))

    expect statuses.sorted() == [204, 409]
    expect of_each_sighting(1, "depth_m")[1] == if statuses[0] == 204 { "5.0" } else { "25.0" }
    expect slate()[1] == if statuses[0] == 204 { "alta" } else { "ima" }
  })
}

test "a correction that races a split is carried along or refused" {
  with_slate(rae => {
    (reply, _) = simulate(only: [], () => tasks.all(() => correct(rae, 1, 25, 1), () => split()))
    expect (reply.status(), slate()[0]) is (204, "ima") | (409, "alta")
  })
}

test "a correction that's cut short is saved whole or not at all" {
  with_slate(rae => {
    _ = split()
    _ = simulate(() => correct(rae, 1, 25, version: 2))
    shown = admin().get("/sightings/1")
    expect (shown.json_at("depth_m"), shown.int_at("history.size"), slate()[0]) is (
      "5.0",
      2,
      "alta",
    ) | ("25.0", 3, "ima")
  })
}
