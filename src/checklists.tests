import keys
import server/scenarios
import ./scenes { Reef, admin, range, revision_body, species_body, with_server }

with scenarios
with Keys, keys.KeyChecks = scenes.test_keys()

fn names_on_checklist(region_id: Int) -> List<Text> {
  checklist = admin().get("/regions/{region_id}/checklist")
  List.filled_by(checklist.int_at("species.size"), i => checklist.text_at("species.{i}.name"))
}

test "a split puts each successor on the checklists of its own regions" {
  with_server(() => {
    reef = Reef.set_up()
    expect names_on_checklist(reef.north) == ["falsa", "ficta"]
    _ = reef.split_ficta()
    expect names_on_checklist(reef.north) == ["alta", "falsa", "ima"]
    expect names_on_checklist(reef.south) == ["australis", "falsa"]
    expect names_on_checklist(scenes.add_region("East")).is_empty()
    expect admin().get("/regions/9/checklist").status() == 404
  })
}

test "a checklist gives the region's depths, and every former name but the species' own" {
  with_server(() => {
    reef = Reef.set_up()
    _ = reef.split_ficta()
    lives_in = [range(reef.north, 20, 30), range(reef.south, 1, 2), range(reef.north, 0, 9)]
    lump = revision_body("lump", [2, 3, 4], [species_body("alta", lives_in)])
    expect admin().post("/revisions", lump).status() == 201

    checklist = admin().get("/regions/{reef.north}/checklist")
    expect checklist.int_at("species.size") == 1
    expect checklist.json_at("species.0.formerly") == `["falsa","ficta","ima"]`
    expect checklist.json_at("species.0.depths")
      == `[{"min_depth_m":0.0,"max_depth_m":9.0},{"min_depth_m":20.0,"max_depth_m":30.0}]`
  })
}
