// These are on the small reef, and the clock starts at 09:00 UTC on 1 March.
import keys
import sql
import tasks
import server/scenarios { Reply }
import ./releases { with_upgrade_from }
import ./scenes { admin, bodies, hire, identified, of_each_sighting, revise, seen, take_back }
import ./small_reef { alta, alta_id, altera, ficta, ficta_id, ima, ima_id, una, una_id }
import ./small_reef { add_altera, log_slate, redescribe, split, species_at, with_reef }

with scenarios
with Keys, keys.KeyChecks = scenes.test_keys()

// Expects a 409 that changes nothing, and returns its message.
fn refusal(revision_id: Int, code: Str) -> Text {
  paths = ["/revisions", "/species", "/sites/1/species"]
  before = bodies(paths)
  reply = scenes.withdraw(revision_id)
  expect reply.status() == 409 and reply.text_at("code") == code
  expect bodies(paths) == before
  reply.text_at("error")
}

test "a mistyped split is withdrawn, and entered afresh" {
  with_reef(() => {
    slate = log_slate()
    paths = ["/sites/1/species", "/regions/1/checklist", "/species?is_current=true"]
    before = bodies(paths)
    successors = [species_at(alta, 0, 15), species_at(ima, 20, 30)]
    mistyped = revise("split", [ficta_id], successors).int_at("id")
    expect scenes.withdraw(mistyped).body == `{"firm":3,"undecided":0}`
    expect of_each_sighting(slate, "species.id") == ["1", "1", "1"]
    expect of_each_sighting(slate, "version") == ["3", "3", "3"]
    expect bodies(paths) == before
    _ = refusal(mistyped, "already_withdrawn")

    _ = split()
    expect identified(slate) == [alta, "{alta}|{ima}?", ima]
    listed = admin().get("/revisions")
    expect listed.json_at("items.0.retired_ids") == "[1]"
    expect listed.json_at("items.1.retired_ids") == "[1]"
    expect listed.json_at("items.0.successor_ids") == "[3,4]"
    expect listed.json_at("items.1.successor_ids") == "[5,6]"
    expect listed.json_at("items.1.withdrawal") == "null"
  })
}

test "a withdrawn lump gives each sighting its own species back, even outside its ranges" {
  with_reef(() => {
    altera_id = add_altera()
    id = scenes.log(1, [seen(una, 12, 2), seen(altera, 12, 5), seen(altera, 35, 1)], "2019-06-14")
    lumped = revise("lump", [una_id, altera_id], [species_at(una, 0, 30)]).int_at("id")
    expect identified(id) == [una, una, "{una}?"]
    expect take_back(lumped) == (3, 0)

    listed = admin().get("/sites/1/species")
    expect listed.int_at("firm.size") == 2 and listed.int_at("undecided.size") == 0
    expect listed.int_at("firm.0.species.id") == 3 and listed.int_at("firm.0.colonies") == 6
    expect listed.int_at("firm.1.species.id") == 2 and listed.int_at("firm.1.colonies") == 2
    expect admin().get("/reviews").int_at("items.size") == 0
  })
}

test "a name that a withdrawn lump kept has its sense on surveys from while it stood" {
  with_reef(() => {
    lumped = revise("lump", [una_id, add_altera()], [species_at(una, 0, 30)]).int_at("id")
    scenarios.move_clock(scenarios.day * 4)
    slate = [seen(una, 5, 1), seen(una, 15, 1), seen(una, 35, 1)]
    in_time = scenes.log(1, slate, "2027-03-05")
    expect of_each_sighting(in_time, "species.id") == ["4", "4", "4"]
    scenarios.move_clock(scenarios.day * 5)
    expect take_back(lumped) == (1, 2)

    scenarios.move_clock(scenarios.day * 2)
    for id in [in_time, scenes.log(1, slate, "2027-03-03"), scenes.log(1, slate, "2027-03-11")] {
      expect identified(id) == [una, "{una}|{altera}?", "{una}|{altera}?"]
      survey = admin().get("/surveys/{id}")
      expect survey.int_at("sightings.0.species.id") == 2
      expect survey.int_at("sightings.1.candidates.0.id") == 2
    }

    for dated in ["2027-03-02", "2027-03-12"] {
      expect of_each_sighting(scenes.log(1, slate, dated), "species.id") == ["2", "2", "2"]
    }
  })
}

test "a decision for a successor ends with it, and any other stays" {
  with_reef(() => {
    (slate, revision_id) = (log_slate(), split())
    expect admin().post("/sightings/2/decision", scenes.decision(ima_id, 2)).status() == 204
    expect admin().post("/sightings/3/decision", scenes.decision(una_id, 2, true)).status() == 204
    expect take_back(revision_id) == (2, 0)
    expect identified(slate) == [ficta, ficta, una]
    expect of_each_sighting(slate, "version") == ["3", "4", "3"]

    shown = admin().get("/sightings/2")
    expect shown.int_at("history.size") == 4 and shown.text_at("history.2.note") == "From the photo"
    expect shown.int_at("history.3.withdrawn_revision_id") == revision_id
    for (version, code) in [(3, "stale"), (4, "retired_species")] {
      body = scenes.decision(ima_id, version, overrule: true)
      expect admin().post("/sightings/2/decision", body).text_at("code") == code
    }
  })
}

test "a revision can't be withdrawn until those that retired its successors are" {
  with_reef(() => {
    (slate, revision_id) = (log_slate(), split())
    summa = redescribe(alta_id, "Acropora summa", 0, 15).int_at("id")
    profunda = redescribe(ima_id, "Acropora profunda", 10, 30).int_at("id")
    expect refusal(revision_id, "depended_on").starts_with("revision {profunda} ")

    expect take_back(summa) == (1, 1)
    expect identified(slate) == [alta, "{alta}|Acropora profunda?", "Acropora profunda"]
    expect refusal(revision_id, "depended_on").starts_with("revision {profunda} ")
    expect take_back(profunda) == (1, 1)
    expect take_back(revision_id) == (3, 0)
    expect identified(slate) == [ficta, ficta, ficta]
  })
}

test "a revision can't be withdrawn until one that reused a retired name is" {
  with_reef(() => {
    before = admin().get("/regions/1/checklist").body
    revision_id = split()
    renaming = redescribe(una_id, ficta, 10, 30).int_at("id")
    expect refusal(revision_id, "depended_on").starts_with("revision {renaming} ")
    expect take_back(renaming) == (0, 0) and take_back(revision_id) == (0, 0)
    expect admin().get("/regions/1/checklist").body == before
  })
}

test "a withdrawn name is still accepted, and goes by the restored species' ranges" {
  with_reef(() => {
    _ = take_back(split())
    id = scenes.log(1, [seen(ima, 25, 1), seen(ima, 40, 1)], "2027-03-01")
    expect identified(id) == [ficta, "{ficta}?"]
    for i in 0..2 {
      expect admin().get("/surveys/{id}").text_at("sightings.{i}.written_name") == ima
    }

    expect admin().post("/species", species_at(ima, 0, 30)).text_at("code") == "name_taken"
    expect admin().get("/species/{ima_id}").json_at("withdrawn") == "true"
    expect not admin().get("/species?is_current=true").contains(ima)
  })
}

test "a withdrawal is listed with its revision, whose successors are no longer current" {
  with_reef(() => {
    (revision_id, tam) = (split(), hire("tam", "taxonomist"))
    entered = admin().get("/revisions").body
    scenarios.move_clock(scenarios.day)
    expect tam.post("/revisions/1/withdrawal", `{"reason":" Wrong id"}`).status() == 200

    listed = admin().get("/revisions")
    expect listed.body.replace(listed.json_at("items.0.withdrawal"), "null") == entered
    expect listed.int_at("items.0.withdrawal.taxonomist_id") == 2
    expect listed.text_at("items.0.withdrawal.made_at").starts_with("2027-03-02T09:")
    expect listed.text_at("items.0.withdrawal.reason") == " Wrong id"

    for (id, withdrawn) in [(ficta_id, "false"), (alta_id, "true"), (ima_id, "true")] {
      shown = admin().get("/species/{id}")
      expect shown.json_at("withdrawn") == withdrawn and shown.json_at("retired_by") == "null"
    }

    expect admin().get("/species/{alta_id}").int_at("introduced_by") == revision_id
    expect admin().get("/species?is_current=false").int_at("items.size") == 2
    expect redescribe(alta_id, "Acropora summa", 0, 15).text_at("code") == "retired_species"
  })
}

test "a reason has up to 2,000 characters, and a visible one" {
  with_reef(() => {
    revision_id = split()
    for reason in ["", " ", "\u{a0}\u{200b}\n", "é".repeat(2001)] {
      expect scenes.withdraw(revision_id, reason).text_at("field") == "reason"
    }

    expect scenes.withdraw(revision_id, "é".repeat(2000)).status() == 200
  })
}

// The small reef after the slate and the split, as it was stored before there were withdrawals.
const rows_after_the_split: Sql = """
  do $$ begin
  insert into region values (1, 'North', 'north');
  insert into site values (1, 1, 'Wall', 'wall');
  insert into revision (kind, reference, taxonomist_id, retired_count, successor_count)
  values ('split', 'A paper', 1, 1, 2);
  insert into species (name, name_key, introduced_by, retired_by, range_count)
  select name, lower(name), introduced_by, retired_by, 1 from (values
    ('Acropora ficta', null, 1), ('Porites una', null, null),
    ('Acropora alta', 1, null), ('Acropora ima', 1, null)
  ) as listed (name, introduced_by, retired_by);
  insert into species_range values (1, 1, 0, 30), (2, 1, 0, 20), (3, 1, 0, 15), (4, 1, 10, 30);
  insert into survey (site_id, diver_id, surveyed_on, colonies) values (1, 1, '2019-06-14', 14);
  insert into sighting (survey_id, written_name, depth_m, colonies, version, is_firm, species_ids)
  values (1, 'Acropora ficta', 5, 3, 2, true, array[3]),
    (1, 'Acropora ficta', 12, 4, 2, false, array[3, 4]), (1, 'Acropora ficta', 25, 7, 2, true, array[4]);
  insert into identification select id, 1, true, array[1] from sighting;
  insert into identification select id, 2, is_firm, species_ids, now(), 1 from sighting;
  end $$
  """

test "a revision from before withdrawals is withdrawn by a taxonomist, and only once" {
  with_upgrade_from(:before_withdrawals, rows_after_the_split, () => {
    (rae, tam) = (hire("rae", "reviewer"), hire("tam", "taxonomist"))
    (path, body) = ("/revisions/1/withdrawal", `{"reason":"A slip"}`)
    expect rae.post(path, body).status() == 403
    expect tam.post("/revisions/9/withdrawal", body).status() == 404
    expect tam.post(path, `{"reason":" "}`).status() == 400
    expect of_each_sighting(1, "version") == ["2", "2", "2"]

    retrying = tam.with_header("idempotency-key", "the withdrawal")
    for _ in 0..2 {
      expect retrying.post(path, body).body == `{"firm":3,"undecided":0}`
    }

    expect of_each_sighting(1, "version") == ["3", "3", "3"]
      and identified(1) == [ficta, ficta, ficta]
  })
}

test "a withdrawal that's cut short is saved whole or not at all" {
  with_reef(() => {
    (slate, revision_id) = (log_slate(), split())
    _ = simulate(() => scenes.withdraw(revision_id))
    is_saved = admin().get("/revisions").json_at("items.0.withdrawal") != "null"
    expect identified(slate)
      == if is_saved { [ficta, ficta, ficta] } else { [alta, "{alta}|{ima}?", ima] }
    expect admin().get("/species?is_current=true").contains(ficta) == is_saved
  })
}

test "surveys, a decision and a second withdrawal that race a withdrawal each take their turn" {
  with_reef(() => {
    (slate, revision_id) = (log_slate(), split())
    statuses = simulate(only: [], () => tasks.map_index(5, i => match i {
      0 => admin().post("/sightings/2/decision", scenes.decision(ima_id, 2)).status()
      1 | 2 => scenes.withdraw(revision_id).status()
      else => admin()
        .post("/surveys", scenes.survey_body(1, [seen(ima, 40, 1), seen(ficta, 40, 1)]))
        .status()
    }))

    expect statuses[1..].sorted() == [200, 201, 201, 409]
    expect identified(slate) == [ficta, ficta, ficta]
    expect (statuses[0], of_each_sighting(slate, "version")[1]) is (204, "4") | (409, "3")
    for id in [2, 3] { expect identified(id) == ["{ficta}?", ficta] }
  })
}

test "when a withdrawal races a revision of a successor, only one of them is saved" {
  with_reef(() => {
    (slate, revision_id) = (log_slate(), split())
    (withdrawal, redescription) = simulate(
      only: [],
      () => tasks.all(
        () => scenes.withdraw(revision_id),
        () => redescribe(alta_id, "Acropora summa", 0, 15),
      ),
    )

    if withdrawal.status() == 200 {
      expect redescription.text_at("code") == "retired_species" and identified(slate)[0] == ficta
    } else {
      expect withdrawal.text_at("code") == "depended_on"
        and identified(slate)[0] == "Acropora summa"
    }
  })
}
