import keys
import tasks
import server/scenarios { day, kill, start, wait }
import ./scenes { Reef, admin, identified, log, range, revision_body, seen, species_body }
import ./scenes { with_server }

with scenarios
with Keys, keys.KeyChecks = scenes.test_keys()

test "a late survey goes through every revision that it missed" {
  with_server(() => {
    reef = Reef.set_up()
    slate = [seen("ficta", 5, 1), seen("ficta", 12, 1), seen("ficta", 20, 1), seen("falsa", 5, 1)]
    in_time = log(reef.north_site, slate)
    _ = reef.split_ficta()
    lump = revision_body("lump", [2, 3], [species_body("lata", [range(reef.north, 0, 30)])])
    expect admin().post("/revisions", lump).status() == 201

    expect identified(in_time) == ["lata", "ima|lata?", "ima", "lata"]
    expect identified(log(reef.north_site, slate)) == identified(in_time)
  })
}

test "a name that a successor keeps has its narrow sense from the next day" {
  with_server(() => {
    reef = Reef.set_up()
    both = ["ficta", "ima"].map(name => species_body(name, [range(reef.north, 0, 30)]))
    expect admin().post("/revisions", revision_body("split", [1], both)).status() == 201
    kill()
    wait(day * 3)
    start([])

    slate = [seen("ficta", 5, 1), seen("ima", 5, 1)]
    expect identified(log(reef.north_site, slate, "2027-02-28")) == ["ficta|ima?", "ima"]
    expect identified(log(reef.north_site, slate, "2027-03-01")) == ["ficta|ima?", "ima"]
    expect identified(log(reef.north_site, slate, "2027-03-02")) == ["ficta", "ima"]
  })
}

test "surveys that arrive during a split are reassigned too" {
  with_server(() => {
    reef = Reef.set_up()
    ids = simulate(only: [], () => tasks.map_index(4, i => {
      if i == 1 {
        reef.split_ficta().int_at("id")
      } else {
        log(reef.north_site, [seen("ficta", 5, 1)])
      }
    }))

    for i in [0, 2, 3] { expect identified(ids[i]) == ["alta"] }
  })
}

test "a split that's cut short is saved whole or not at all" {
  with_server(() => {
    reef = Reef.set_up()
    id = log(reef.north_site, [seen("ficta", 5, 1), seen("ficta", 12, 2)])
    _ = simulate(() => reef.split_ficta())
    is_saved = admin().get("/revisions").int_at("items.size") == 1
    expect identified(id) == if is_saved { ["alta", "alta|ima?"] } else { ["ficta", "ficta"] }
    expect admin().get("/species").int_at("items.size") == if is_saved { 5 } else { 2 }
  })
}
