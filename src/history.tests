import keys
import server/db
import server/scenarios
import server/test_db
import ./scenes { Reef, admin, log, seen, with_server }

with scenarios
with Keys, keys.KeyChecks = scenes.test_keys()

test "a sighting's history is the same whether its survey came before or after the split" {
  with_server(() => {
    reef = Reef.set_up()
    _ = log(reef.north_site, [seen("Ficta", 12, 1)])
    _ = reef.split_ficta()
    _ = log(reef.north_site, [seen("Ficta", 12, 1)])
    for id in [1, 2] {
      shown = admin().get("/sightings/{id}")
      expect shown.text_at("written_name") == "Ficta" and shown.int_at("version") == 2
      expect shown.int_at("history.size") == 2
      expect shown.json_at("history.0.possible_species") == `[{"id":1,"name":"ficta"}]`
      expect shown.text_at("history.1.status") == "undecided"
      expect shown.int_at("history.1.possible_species.size") == 2
      expect shown.int_at("history.1.revision_id") == 1
    }

    expect admin().get("/sightings/3").status() == 404
  })
}

test "the database refuses to rewrite history" {
  with_server(() => {
    _ = log(Reef.set_up().north_site, [seen("ficta", 12, 1)])
    with db.Pool = db.new_pool(), db.Db = test_db.of_scene() {
      expect db.execute("update identification set is_firm = false") fails _
      expect db.execute("delete from identification") fails _
      expect db.one<Int>("select count(*) from identification where is_firm") == 1
    }
  })
}
