import keys
import tasks
import server/scenarios
import ./scenes { admin, hire, identified, log, range, revision_body, seen, species_body }
import ./scenes { Reef, with_server }
import ./small_reef { ficta_id, split, una_id, with_reef }

with scenarios
with Keys, keys.KeyChecks = scenes.test_keys()

test "a split reassigns the clear cases, and keeps the names and the total" {
  with_server(() => {
    reef = Reef.set_up()
    depths = [seen("ficta", 5, 1), seen("Ficta", 12, 2), seen("FICTA", 20, 4), seen("ficta", 50, 8)]
    north = log(reef.north_site, depths + [seen("falsa", 5, 16)])
    south = log(reef.south_site, [seen("ficta", 12, 3)])

    revised = reef.split_ficta()
    expect revised.json_at("successor_ids") == "[3,4,5]"
    expect revised.int_at("reassigned") == 3 and revised.int_at("undecided") == 2
    expect identified(north) == ["alta", "alta|ima?", "ima", "alta|ima|australis?", "falsa"]
    expect identified(south) == ["australis"]

    survey = admin().get("/surveys/{north}")
    expect survey.int_at("colonies") == 31 and survey.text_at("sightings.2.written_name") == "FICTA"
    expect survey.json_at("sightings.1.candidates.0.fits") == "true"
    expect survey.json_at("sightings.3.candidates.0.fits") == "false"

    listed = admin().get("/revisions")
    expect listed.json_at("items.0.retired_ids") == "[1]"
    expect listed.json_at("items.0.successor_ids") == "[3,4,5]"
    expect admin().get("/species/1").int_at("retired_by") == 1
    expect admin().get("/species?is_current=true").int_at("items.size") == 4
    expect admin().get("/species?is_current=false").int_at("items.size") == 1
  })
}

test "a lump can keep a name, and settles what only its species disputed" {
  with_server(() => {
    reef = Reef.set_up()
    id = log(reef.north_site, [seen("ficta", 5, 1), seen("ficta", 12, 1), seen("ficta", 50, 1)])
    _ = reef.split_ficta()
    lump = revision_body("lump", [3, 4], [species_body("alta", [range(reef.north, 0, 30)])])
    expect admin().post("/revisions", lump).int_at("reassigned") == 2
    expect identified(id) == ["alta", "alta", "australis|alta?"]
    expect admin().get("/surveys/{id}").int_at("sightings.0.species.id") == 6
  })
}

test "a redescription queries only the sightings outside its new ranges" {
  with_server(() => {
    reef = Reef.set_up()
    id = log(reef.north_site, [seen("falsa", 5, 1), seen("falsa", 25, 1)])
    body = revision_body("redescription", [2], [species_body("vera", [range(reef.north, 0, 9)])])
    expect admin().post("/revisions", body).status() == 201
    expect identified(id) == ["vera", "vera?"]

    // Old surveys still use the retired name, so an unrelated species can't have it.
    expect admin().post("/species", species_body("falsa", [range(reef.north, 0, 9)])).status()
      == 409
  })
}

test "a revision that's refused changes nothing" {
  with_server(() => {
    reef = Reef.set_up()
    id = log(reef.north_site, [seen("falsa", 5, 1)])
    _ = reef.split_ficta()
    before = admin().get("/species").body

    here = [range(reef.north, 0, 9)]
    (a, b) = (species_body("a", here), species_body("b", here))
    for (body, code) in [
      (revision_body("split", [2], [a]), "wrong_shape"),
      (revision_body("split", [2, 3], [a, b]), "wrong_shape"),
      (revision_body("lump", [2], [a]), "wrong_shape"),
      (revision_body("redescription", [2], []), "wrong_shape"),
      (revision_body("lump", [2, 2], [a]), "repeated_species"),
      (revision_body("lump", [2, 99], [a]), "unknown_species"),
      (revision_body("lump", [2, 1], [a]), "retired_species"),
      (revision_body("split", [2], [a, a]), "name_taken"),
      (revision_body("split", [2], [a, species_body("ALTA", here)]), "name_taken"),
      (revision_body("split", [2], [a, species_body("b", [range(9, 0, 9)])]), "unknown_region"),
    ] {
      expect admin().post("/revisions", body).text_at("code") == code
    }

    rae = hire("rae", "reviewer")
    expect rae.post("/revisions", revision_body("split", [2], [a, b])).status() == 403
    expect admin().get("/species").body == before and identified(id) == ["falsa"]
    expect admin().get("/revisions").int_at("items.size") == 1
  })
}

test "when two taxonomists split a species at once, only one does" {
  with_server(() => {
    reef = Reef.set_up()
    id = log(reef.north_site, [seen("ficta", 5, 1)])
    statuses = tasks.map_index(2, _ => reef.split_ficta().status())
    expect statuses.sorted() == [201, 409] and identified(id) == ["alta"]
  })
}

test "the revisions' ids skip one at a withdrawal" {
  with_reef(() => {
    expect scenes.withdraw(split(una_id)).status() == 200
    _ = split(ficta_id)
    expect scenes.ids(admin().get("/revisions")) == [1, 3]
    expect scenes.withdraw(2).status() == 404
  })
}
