import keys
import server/scenarios
import server/test_db
import ./scenes { Reef, admin, log, seen, with_server }
import ./statements { broken_rule }

with scenarios
with Keys, keys.KeyChecks = scenes.test_keys()

test "a sighting's history is the same whether its survey came before or after the split" {
  with_server(() => {
    reef = Reef.set_up()
    _ = log(reef.north_site, [seen("Ficta", 12, 1)])
    _ = reef.split_ficta()
    _ = log(reef.north_site, [seen("Ficta", 12, 1)])
    for id in [1, 2] {
      shown = admin().get("/sightings/{id}")
      expect shown.text_at("written_name") == "Ficta" and shown.int_at("version") == 2
      expect shown.int_at("history.size") == 2
      expect shown.json_at("history.0.possible_species") == `[{"id":1,"name":"ficta"}]`
      expect shown.text_at("history.1.status") == "undecided"
      expect shown.int_at("history.1.possible_species.size") == 2
      expect shown.int_at("history.1.revision_id") == 1
    }

    expect admin().get("/sightings/3").status() == 404
  })
}

test "the database refuses to rewrite history" {
  with_server(() => {
    _ = log(Reef.set_up().north_site, [seen("ficta", 12, 1)])
    expect broken_rule(["update identification set made_at = '2020-01-01'"]) == "history_is_final"
    expect broken_rule(["update identification set is_firm = false"]) == "history_is_final"
    expect broken_rule(["delete from identification"]) == "history_is_kept"
    expect test_db.rows("select count(*) from identification where is_firm")[0][0] == "1"
  })
}
