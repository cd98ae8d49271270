import json
import keys
import server/scenarios
import ./scenes { admin, hire, site_body, with_server }

with scenarios
with Keys, keys.KeyChecks = scenes.test_keys()

test "a taxonomist adds a region once" {
  with_server(() => {
    (tam, rae) = (hire("tam", "taxonomist"), hire("rae", "reviewer"))
    expect rae.post("/regions", `{"name":"North"}`).status() == 403
    expect tam.post("/regions", `{"name":"North"}`).status() == 201
    expect tam.post("/regions", `{"name":" NORTH"}`).text_at("code") == "name_taken"
    expect tam.post("/regions", `{"name":" "}`).status() == 400
    expect rae.get("/regions").json_at("items") == `[{"id":1,"name":"North"}]`
  })
}

test "a name's 200 characters are counted before it's tidied" {
  with_server(() => {
    longest = "é".repeat(200)
    for (name, status) in [(longest + " ", 400), (longest, 201)] {
      expect admin().post("/regions", json.object().put("name", name).finish()).status() == status
    }
  })
}

test "a site is in a region, where its name is unique" {
  with_server(() => {
    (north, south) = (scenes.add_region("North"), scenes.add_region("South"))
    expect admin().post("/sites", site_body("The Wall", north)).status() == 201
    expect admin().post("/sites", site_body("The Wall", south)).status() == 201
    expect admin().post("/sites", site_body("the wall", south)).status() == 409

    nowhere = admin().post("/sites", site_body("Lagoon", 99))
    expect nowhere.status() == 422 and nowhere.text_at("field") == "region_id"
    expect admin().get("/sites").int_at("items.size") == 2
    expect admin().get("/sites?region_id={south}").json_at("items")
      == `[{"id":2,"name":"The Wall","region_id":2}]`
  })
}
