import keys
import server/scenarios
import ./scenes { admin, hire, range, species_body, with_server }
import ./small_reef { ficta_id, split, una_id, with_reef }

with scenarios
with Keys, keys.KeyChecks = scenes.test_keys()

test "a taxonomist adds a species, and anyone signed in reads it" {
  with_server(() => {
    (north, dee) = (scenes.add_region("North"), hire("dee", "diver"))
    body = species_body("Acropora ficta", [range(north, 20, 30.5), range(north, 0, 5)])
    expect dee.post("/species", body).status() == 403
    expect admin().post("/species", body).int_at("id") == 1
    _ = scenes.add_species("Porites falsa", [range(north, 0, 5)])

    expect dee.get("/species/1").json_at("ranges.1")
      == `{"region_id":1,"min_depth_m":20.0,"max_depth_m":30.5}`
    expect dee.get("/species/3").status() == 404
    expect dee.get("/species").int_at("items.size") == 2
    expect dee.get("/species?name=porites%20FALSA").int_at("items.0.id") == 2
    expect admin().post("/species", body).text_at("code") == "name_taken"

    pasted = species_body("Acropora\u{a0}ficta", [range(north, 0, 5)])
    expect admin().post("/species", pasted).text_at("code") == "name_taken"
  })
}

test "a name that's pasted with an invisible character is the same name" {
  with_server(() => {
    reef = scenes.Reef.set_up()
    here = [range(reef.north, 0, 5)]
    for pasted in ["fic\u{ad}ta", "\u{feff}ficta", "ficta\u{200e}"] {
      expect admin().post("/species", species_body(pasted, here)).status() == 409
      id = scenes.log(reef.north_site, [scenes.seen(pasted, 5, 1)])
      expect scenes.identified(id) == ["ficta"]
      expect admin().get("/surveys/{id}").text_at("sightings.0.written_name") == pasted
    }

    expect admin().post("/species", species_body("\u{200b}", here)).status() == 400
  })
}

test "a species needs ranges that make sense" {
  with_server(() => {
    _ = scenes.add_region("North")
    for (listed, status) in [
      ("", 400),
      (`{"region_id":1,"min_depth_m":9,"max_depth_m":8}`, 400),
      (`{"region_id":1,"min_depth_m":-1,"max_depth_m":8}`, 400),
      (`{"region_id":1,"min_depth_m":1,"max_depth_m":8.25}`, 400),
      (`{"region_id":2,"min_depth_m":1,"max_depth_m":8}`, 422),
    ] {
      expect admin().post("/species", `{"name":"A","ranges":[` + listed + "]}").status() == status
    }

    expect admin().get("/species").int_at("items.size") == 0
  })
}

test "a name finds a withdrawn species that has lost it, beside the one that has it now" {
  with_reef(() => {
    expect scenes.withdraw(split(una_id)).status() == 200
    _ = split(ficta_id)
    found = admin().get("/species?name=acropora%20ima")
    expect scenes.ids(found) == [4, 6]
    expect found.json_at("items.0.withdrawn") == "true"
    expect found.json_at("items.1.withdrawn") == "false"
    expect scenes.ids(admin().get("/species?name=acropora%20ima&is_current=true")) == [6]
  })
}
