// What a name means once a revision has taken it from withdrawn species. The reef has one region
// and one site, and the clock starts at 09:00 UTC on 1 March.
import keys
import sql
import server/db { Schema }
import server/scenarios { day, move_clock }
import server/test_db
import ./database
import ./main
import ./ranges { Depth }
import ./scenes { admin, identified, range, revision_body, seen, species_body, with_server }

with scenarios
with Keys, keys.KeyChecks = scenes.test_keys()

const ficta: Str = "Acropora ficta"
const alta: Str = "Acropora alta"
const ima: Str = "Acropora ima"
const una: Str = "Porites una"

const ficta_id = 1
const una_id = 2

fn set_up() {
  _ = scenes.add_site("Wall", scenes.add_region("North"))
  _ = scenes.add_species(ficta, [range(1, 0, 30)])
  _ = scenes.add_species(una, [range(1, 0, 20)])
}

// The first split's ima is species 4, the second's is 6, and the third's is 8.
fn split(id: Int, shallow: Str = alta) -> Int {
  successors = [species_body(shallow, [range(1, 0, 15)]), species_body(ima, [range(1, 10, 30)])]
  admin().post("/revisions", revision_body("split", [id], successors)).int_at("id")
}

fn withdraw(revision_id: Int) { expect scenes.withdraw(revision_id).status() == 200 }

fn log(name: Str, depths: [Depth], dated: Str) -> Int {
  scenes.log(1, depths.map(depth => seen(name, depth, 1)), dated)
}

// Returns the species in each entry of each sighting's history, all of which have to be firm.
fn histories(survey_id: Int) -> List<List<Int>> {
  survey = admin().get("/surveys/{survey_id}")
  List.filled_by(survey.int_at("sightings.size"), i => {
    shown = admin().get("/sightings/{survey.int_at("sightings.{i}.id")}")
    List.filled_by(shown.int_at("history.size"), at => {
      expect shown.text_at("history.{at}.status") == "firm"
      shown.int_at("history.{at}.possible_species.0.id")
    })
  })
}

test "a name from a withdrawn split means the right split's species, on a survey of any date" {
  with_server(() => {
    set_up()
    withdraw(split(una_id))
    right = split(ficta_id)
    surveys = ["2019-06-14", "2027-03-01", "2027-03-02"].map(dated => log(ima, [5, 18, 25], dated))
    for id in surveys { expect histories(id) == [[6], [6], [6]] }

    expect not admin().get("/sites/1/species").contains(una)

    withdraw(right)
    for id in surveys + [log(ima, [5, 18, 25], "2019-06-14")] {
      expect histories(id) == [[6, ficta_id], [6, ficta_id], [6, ficta_id]]
    }
  })
}

test "a sighting that was logged before the name was given out again stays as it is" {
  with_server(() => {
    set_up()
    wrong = split(una_id)
    move_clock(day * 9)
    withdraw(wrong)
    early = log(ima, [18], "2027-03-05")
    expect identified(early) == [una]
    before = admin().get("/sightings/1").body

    move_clock(day)
    _ = split(ficta_id)
    expect admin().get("/sightings/1").body == before
    expect histories(log(ima, [18], "2027-03-05")) == [[6]]

    // A reviewer can put it right.
    overruling = scenes.decision(6, version: 2, overrule: true)
    expect admin().post("/sightings/1/decision", overruling).status() == 204
    expect identified(early) == [ima]
  })
}

test "a split that's entered afresh has its new name at once, and its kept name after two days" {
  with_server(() => {
    set_up()
    withdraw(split(ficta_id, shallow: ficta))
    _ = split(ficta_id, shallow: ficta)
    id = scenes.log(1, [seen(ima, 5, 1), seen(ficta, 25, 1)], "2027-03-01")
    expect histories(id) == [[6], [ficta_id, 6]]
  })
}

// An earlier release stored the wrong split, its withdrawal and the right split. It then took ima
// for una on a survey with a mistyped year, and accepted a correction with a blank note.
const rows_with_a_captured_name: Sql = """
  do $$ begin
  insert into region values (1, 'North', 'north');
  insert into site values (1, 1, 'Wall', 'wall');
  insert into revision (id, kind, reference, taxonomist_id, retired_count, successor_count)
  values (1, 'split', 'A paper', 1, 1, 2), (3, 'split', 'A paper', 1, 1, 2);
  insert into withdrawal (id, revision_id, restored_ids, reason, taxonomist_id)
  values (2, 1, array[2], 'A slip', 1);
  insert into species (name, name_key, introduced_by, retired_by, withdrawn_by, range_count)
  select name, lower(name), introduced_by, retired_by, withdrawn_by, 1 from (values
    ('Acropora ficta', null, 3, null), ('Porites una', null, null, null),
    ('Acropora alta', 1, null, 2), ('Acropora ima', 1, null, 2),
    ('Acropora alta', 3, null, null), ('Acropora ima', 3, null, null)
  ) as listed (name, introduced_by, retired_by, withdrawn_by);
  insert into species_range
  values (1, 1, 0, 30), (2, 1, 0, 20), (3, 1, 0, 15), (4, 1, 10, 30), (5, 1, 0, 15), (6, 1, 10, 30);
  insert into survey (site_id, diver_id, surveyed_on, colonies) values (1, 1, '0219-06-14', 1);
  insert into sighting
    (survey_id, written_name, depth_m, corrected_depth_m, colonies, version, is_firm, species_ids)
  values (1, 'Acropora ima', 18, 17, 1, 3, true, array[2]);
  insert into identification (sighting_id, version, is_firm, species_ids, withdrawn_revision_id)
  values (1, 1, true, array[4], null), (1, 2, true, array[2], 1);
  insert into identification
    (sighting_id, version, is_firm, species_ids, reviewer_id, note, old_depth_m, new_depth_m)
  values (1, 3, true, array[2], 1, ' ', 18, 17);
  end $$
  """
const earlier_release_steps = 64

test "a stored revision has taken its names too, and what was logged since stays as it is" {
  steps = database.Migrations.steps[..earlier_release_steps]
  test_db.run(main.main, steps, inserts: [rows_with_a_captured_name], () => {
    expect histories(1) == [[4, una_id, una_id]]
    expect admin().get("/surveys/1").text_at("surveyed_on") == "0219-06-14"
    expect admin().get("/sites/1/species").text_at("firm.0.last_seen_on") == "0219-06-14"
    shown = admin().get("/sightings/1")
    expect shown.json_at("depth_m") == "17.0" and shown.text_at("history.2.note") == " "

    expect admin().post("/sightings/1/depth", scenes.correction(16, version: 3)).status() == 204
    expect identified(1) == [una]
    expect histories(log(ima, [18], "2019-06-14")) == [[6]]
  })
}
