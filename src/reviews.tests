import keys
import tasks
import server/scenarios
import ./scenes { Reef, admin, decision, hire, identified, log, range, revision_body, seen }
import ./scenes { species_body, with_server }
import ./small_reef { ficta, ima, ima_id, split, una, una_id, with_reef }

with scenarios
with Keys, keys.KeyChecks = scenes.test_keys()

// Leaves sighting 1, on survey 1, undecided between alta (3) and ima (4), at version 2.
fn set_up() -> Reef {
  reef = Reef.set_up()
  _ = log(reef.north_site, [seen("ficta", 12, 6), seen("ficta", 5, 1)])
  _ = reef.split_ficta()
  reef
}

fn rename_alta(reef: Reef) -> Int {
  body = revision_body("redescription", [3], [species_body("lata", [range(reef.north, 0, 15)])])
  admin().post("/revisions", body).status()
}

test "a reviewer decides a sighting, which leaves the queue" {
  with_server(() => {
    (reef, rae, dee) = (set_up(), hire("rae", "reviewer"), hire("dee", "diver"))
    queue = rae.get("/reviews")
    expect queue.int_at("items.size") == 1 and queue.int_at("items.0.version") == 2
    expect queue.json_at("items.0.candidates.1") == `{"id":4,"name":"ima","fits":true}`
    expect rae.get("/reviews?site_id={reef.south_site}").int_at("items.size") == 0

    expect dee.get("/reviews").status() == 403
    expect dee.post("/sightings/1/decision", decision(4, version: 2)).status() == 403
    expect rae.post("/sightings/9/decision", decision(4, version: 2)).status() == 404
    expect rae.post("/sightings/1/decision", decision(4, version: 2)).status() == 204
    expect identified(1) == ["ima", "alta"] and rae.get("/reviews").int_at("items.size") == 0

    shown = dee.get("/sightings/1")
    expect shown.text_at("written_name") == "ficta" and shown.int_at("colonies") == 6
    expect shown.int_at("history.2.reviewer_id") == 2
    expect shown.text_at("history.2.note") == "From the photo"
  })
}

test "the queue's next page skips nothing, though the last one's sightings have been decided" {
  with_reef(() => {
    _ = log(1, List.filled(5, seen(ficta, 12, 1)), "2019-06-14")
    _ = split()
    rae = hire("rae", "reviewer")
    first = rae.get("/reviews?limit=2")
    expect scenes.ids(first) == [1, 2]
    for id in [1, 2] {
      expect rae.post("/sightings/{id}/decision", decision(ima_id, version: 2)).status() == 204
    }

    second = rae.get("/reviews?limit=2&after={first.text_at("next")}")
    last = rae.get("/reviews?limit=2&after={second.text_at("next")}")
    expect scenes.ids(second) == [3, 4] and scenes.ids(last) == [5]
    expect not last.body.contains(`"next"`)
    for limit in [0, 101] { expect rae.get("/reviews?limit={limit}").status() == 400 }
  })
}

test "only overruling picks another species or corrects a firm one, and never to a retired one" {
  with_server(() => {
    _ = set_up()
    for (body, code) in [
      (decision(5, version: 2), "not_a_candidate"),
      (decision(1, version: 2, overrule: true), "retired_species"),
      (decision(99, version: 2, overrule: true), "unknown_species"),
      (decision(4, version: 1, overrule: true), "stale"),
    ] {
      expect admin().post("/sightings/1/decision", body).text_at("code") == code
    }

    expect admin().post("/sightings/2/decision", decision(4, version: 2)).status() == 422
    for id in [1, 2] {
      body = decision(5, version: 2, overrule: true)
      expect admin().post("/sightings/{id}/decision", body).status() == 204
    }

    expect identified(1) == ["australis", "australis"]
  })
}

test "confirming a firm sighting is a decision, so a withdrawal doesn't just put it back" {
  with_reef(() => {
    _ = log(1, [seen(una, 25, 1), seen(una, 25, 1)], "2019-06-14")
    revision_id = split(una_id)
    expect identified(1) == [ima, ima]
    rae = hire("rae", "reviewer")
    expect rae.post("/sightings/1/decision", decision(ima_id, version: 2)).status() == 204

    expect scenes.withdraw(revision_id).body == `{"firm":1,"undecided":1}`
    expect identified(1) == ["{una}?", una]
    expect [1, 2].map(id => rae.get("/sightings/{id}").int_at("version")) == [4, 3]
  })
}

test "when two reviewers decide at once, the second is told" {
  with_server(() => {
    _ = set_up()
    statuses = simulate(only: [], () => tasks.map_index(2, i => {
      admin().post("/sightings/1/decision", decision(3 + i, version: 2, overrule: true)).status()
    }))

    expect statuses.sorted() == [204, 409]
    expect identified(1)[0] == if statuses[0] == 204 { "alta" } else { "ima" }
  })
}

test "a decision made during a revision is carried along or refused" {
  with_server(() => {
    reef = set_up()
    statuses = simulate(only: [], () => tasks.map_index(2, i => {
      if i == 0 { return rename_alta(reef) }
      admin().post("/sightings/1/decision", decision(3, version: 2)).status()
    }))

    expect statuses == [201, 204] and identified(1)[0] == "lata"
      or statuses == [201, 409] and identified(1)[0] == "ima|lata?"
  })
}
