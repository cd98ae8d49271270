import keys
import server/scenarios
import ./scenes { Reef, admin, decision, log, range, revision_body, seen, species_body }
import ./scenes { with_server }

with scenarios
with Keys, keys.KeyChecks = scenes.test_keys()

test "a site's list keeps undecided colonies apart until they're decided" {
  with_server(() => {
    reef = Reef.set_up()
    path = "/sites/{reef.north_site}/species"
    expect admin().get(path).int_at("colonies") == 0
    expect admin().get("/sites/9/species").status() == 404

    _ = log(reef.north_site, [seen("ficta", 12, 1), seen("ficta", 5, 2)], "2026-05-01")
    _ = log(reef.north_site, [seen("ficta", 13, 4), seen("falsa", 5, 8)], "2025-05-01")
    _ = log(reef.south_site, [seen("ficta", 5, 16)])
    _ = reef.split_ficta()
    list = admin().get(path)
    expect list.int_at("colonies") == 15 and list.int_at("firm.size") == 2
    expect list.json_at("firm.1")
      == `{"species":{"id":3,"name":"alta"},"sightings":1,"colonies":2,"last_seen_on":"2026-05-01"}`
    expect list.int_at("undecided.size") == 1 and list.int_at("undecided.0.colonies") == 5
    expect list.json_at("undecided.0.candidates")
      == `[{"id":3,"name":"alta"},{"id":4,"name":"ima"}]`

    expect admin().post("/sightings/3/decision", decision(3, version: 2)).status() == 204
    later = admin().get(path)
    expect later.int_at("colonies") == 15 and later.int_at("firm.1.colonies") == 6
    expect later.int_at("undecided.0.colonies") == 1
  })
}

test "a sighting with one candidate isn't added to that species' firm count" {
  with_server(() => {
    reef = Reef.set_up()
    _ = log(reef.north_site, [seen("ficta", 5, 1), seen("falsa", 25, 2)])
    lump = revision_body("lump", [1, 2], [species_body("lata", [range(reef.north, 0, 9)])])
    expect admin().post("/revisions", lump).status() == 201
    list = admin().get("/sites/{reef.north_site}/species")
    expect list.int_at("firm.0.colonies") == 1 and list.int_at("undecided.0.colonies") == 2
  })
}
