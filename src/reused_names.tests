// What a name means once withdrawn species have lost it. These are on the small reef, and the clock
// starts at 09:00 UTC on 1 March. The first split's ima is species 4, and the second's is 6.
import keys
import sql
import server/scenarios { day, move_clock }
import ./releases { with_upgrade_from }
import ./scenes { admin, histories, identified, log, seen, take_back }
import ./small_reef { ficta, ficta_id, ima, split, una, una_id, with_reef }

with scenarios
with Keys, keys.KeyChecks = scenes.test_keys()

test "a name from a withdrawn split means the right split's species, on a survey of any date" {
  with_reef(() => {
    _ = take_back(split(una_id))
    right = split(ficta_id)
    slate = [seen(ima, 5, 1), seen(ima, 18, 1), seen(ima, 25, 1)]
    surveys = ["2019-06-14", "2027-03-01", "2027-03-02"].map(dated => log(1, slate, dated))
    for id in surveys { expect histories(id) == ["6", "6", "6"] }

    expect not admin().get("/sites/1/species").contains(una)

    _ = take_back(right)
    for id in surveys + [log(1, slate, "2019-06-14")] {
      expect histories(id) == List.filled(3, "6, then {ficta_id}")
    }
  })
}

test "a sighting that was logged before the name was given out again stays as it is" {
  with_reef(() => {
    wrong = split(una_id)
    move_clock(day * 9)
    _ = take_back(wrong)
    early = log(1, [seen(ima, 18, 1)], "2027-03-05")
    expect identified(early) == [una]
    before = admin().get("/sightings/1").body

    move_clock(day)
    _ = split(ficta_id)
    expect admin().get("/sightings/1").body == before
    expect histories(log(1, [seen(ima, 18, 1)], "2027-03-05")) == ["6"]

    // A reviewer can put it right.
    overruling = scenes.decision(6, version: 2, overrule: true)
    expect admin().post("/sightings/1/decision", overruling).status() == 204
    expect identified(early) == [ima]
  })
}

test "a split that's entered afresh has its new name at once, and its kept name after two days" {
  with_reef(() => {
    _ = take_back(split(ficta_id, shallow: ficta))
    _ = split(ficta_id, shallow: ficta)
    id = scenes.log(1, [seen(ima, 5, 1), seen(ficta, 25, 1)], "2027-03-01")
    expect histories(id) == ["6", "{ficta_id}, then 6"]
  })
}

// An earlier release stored the wrong split, its withdrawal and the right split. It then took ima
// for una on a survey with a mistyped year, and accepted a correction with a blank note.
const rows_with_a_lost_name: Sql = """
  do $$ begin
  insert into region values (1, 'North', 'north');
  insert into site values (1, 1, 'Wall', 'wall');
  insert into revision (id, kind, reference, taxonomist_id, retired_count, successor_count)
  values (1, 'split', 'A paper', 1, 1, 2), (3, 'split', 'A paper', 1, 1, 2);
  insert into withdrawal (id, revision_id, restored_ids, reason, taxonomist_id)
  values (2, 1, array[2], 'A slip', 1);
  insert into species (name, name_key, introduced_by, retired_by, withdrawn_by, range_count)
  select name, lower(name), introduced_by, retired_by, withdrawn_by, 1 from (values
    ('Acropora ficta', null, 3, null), ('Porites una', null, null, null),
    ('Acropora alta', 1, null, 2), ('Acropora ima', 1, null, 2),
    ('Acropora alta', 3, null, null), ('Acropora ima', 3, null, null)
  ) as listed (name, introduced_by, retired_by, withdrawn_by);
  insert into species_range
  values (1, 1, 0, 30), (2, 1, 0, 20), (3, 1, 0, 15), (4, 1, 10, 30), (5, 1, 0, 15), (6, 1, 10, 30);
  insert into survey (site_id, diver_id, surveyed_on, colonies) values (1, 1, '0219-06-14', 1);
  insert into sighting
    (survey_id, written_name, depth_m, corrected_depth_m, colonies, version, is_firm, species_ids)
  values (1, 'Acropora ima', 18, 17, 1, 3, true, array[2]);
  insert into identification (sighting_id, version, is_firm, species_ids, withdrawn_revision_id)
  values (1, 1, true, array[4], null), (1, 2, true, array[2], 1);
  insert into identification
    (sighting_id, version, is_firm, species_ids, reviewer_id, note, old_depth_m, new_depth_m)
  values (1, 3, true, array[2], 1, ' ', 18, 17);
  end $$
  """

test "names are lost to a stored revision too, and what was logged since stays as it is" {
  with_upgrade_from(:before_lost_names, rows_with_a_lost_name, () => {
    expect histories(1) == ["4, then {una_id}, then {una_id}"]
    expect admin().get("/surveys/1").text_at("surveyed_on") == "0219-06-14"
    expect admin().get("/sites/1/species").text_at("firm.0.last_seen_on") == "0219-06-14"
    shown = admin().get("/sightings/1")
    expect shown.json_at("depth_m") == "17.0" and shown.text_at("history.2.note") == " "

    expect admin().post("/sightings/1/depth", scenes.correction(16, version: 3)).status() == 204
    expect identified(1) == [una]
    expect histories(log(1, [seen(ima, 18, 1)], "2019-06-14")) == ["6"]
  })
}
