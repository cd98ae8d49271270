import keys
import tasks
import server/scenarios
import ./scenes { Reef, admin, identified, log, seen, with_server }

with scenarios
with Keys, keys.KeyChecks = scenes.test_keys()

test "surveys that arrive during a split are reassigned too" {
  with_server(() => {
    reef = Reef.set_up()
    ids = simulate(only: [], () => tasks.map_index(4, i => {
      if i == 1 {
        reef.split_ficta().int_at("id")
      } else {
        log(reef.north_site, [seen("ficta", 5, 1)])
      }
    }))

    for i in [0, 2, 3] { expect identified(ids[i]) == ["alta"] }
  })
}

test "a split that's cut short is saved whole or not at all" {
  with_server(() => {
    reef = Reef.set_up()
    id = log(reef.north_site, [seen("ficta", 5, 1), seen("ficta", 12, 2)])
    _ = simulate(() => reef.split_ficta())
    is_saved = admin().get("/revisions").int_at("items.size") == 1
    expect identified(id) == if is_saved { ["alta", "alta|ima?"] } else { ["ficta", "ficta"] }
    expect admin().get("/species").int_at("items.size") == if is_saved { 5 } else { 2 }
  })
}
