// Each rule has to refuse a bad write that no route would send, and to be the rule that refuses it.
import keys
import sql
import server/scenarios
import server/test_db
import ./names
import ./statements { broken_rule, insert_range, insert_revision, insert_species, retire }
import ./statements { withdraw_directly }
import ./releases { with_upgrade_from }
import ./scenes { Reef, admin, hire, with_server }

with scenarios
with Keys, keys.KeyChecks = scenes.test_keys()

test "nothing that a reassignment was judged by can be rewritten" {
  with_server(() => {
    _ = Reef.set_up().split_ficta()
    expect broken_rule(["update site set region_id = 2 where id = 1"]) == "site_keeps_its_region"
    expect broken_rule(["update revision set reference = 'Another'"]) == "revision_is_final"
    expect broken_rule(["update species_range set max_depth_m = 99"]) == "range_is_final"
    expect broken_rule([insert_range(3)]) == "species_is_whole"
    expect broken_rule(["delete from species_range where species_id = 3", insert_range(3)])
      == "range_is_kept"

    // These would give the split another successor, or another species to retire.
    expect broken_rule([insert_species(6, introduced_by: 1), insert_range(6)])
      == "revision_stays_whole"
    expect broken_rule([retire(2, revision_id: 1)]) == "revision_stays_whole"

    expect broken_rule(["delete from species where id = 3"]) == "species_range_species_id_fkey"
    expect broken_rule(["delete from revision"]) == "species_introduced_by_fkey"
  })
}

test "while revisions stand, a species changes only by being retired, and only once" {
  with_server(() => {
    _ = Reef.set_up().split_ficta()
    rule = "species_only_ends_or_is_restored"
    expect broken_rule(["update species set name = 'vera' where id = 3"]) == rule
    expect broken_rule(["update species set name_key = 'vera' where id = 3"]) == rule
    expect broken_rule(["update species set range_count = 2 where id = 3", insert_range(3)]) == rule

    // These trade one species for another, so the split's counts stay right.
    expect broken_rule(["update species set retired_by = null where id = 1", retire(2, 1)]) == rule
    expect broken_rule([
      "update species set introduced_by = null where id = 3",
      "update species set introduced_by = 1 where id = 2",
    ]) == rule
  })
}

test "a revision is saved whole, and by a taxonomist" {
  with_server(() => {
    _ = Reef.set_up()
    _ = (hire("rae", "reviewer"), hire("tam", "taxonomist"))
    one_for_one = [retire(1, revision_id: 1), insert_species(3, introduced_by: 1), insert_range(3)]
    for kind in ["split", "lump", "rumor"] {
      expect broken_rule([insert_revision(1, kind, 1, 1)] + one_for_one) == "revision_has_its_shape"
    }

    expect broken_rule([insert_revision(1, "split", 1, 2)] + one_for_one) == "revision_stays_whole"
    expect broken_rule([insert_species(3, none, range_count: 0)]) == "species_has_a_range"
    expect broken_rule([insert_revision(1, "redescription", 1, 1, by: 2)] + one_for_one)
      == "revision_is_a_taxonomists"
    expect broken_rule([insert_revision(1, "redescription", 1, 1, by: 3)] + one_for_one) is none
  })
}

test "a name passes on only by a revision, once its last bearer is retired" {
  with_server(() => {
    _ = Reef.set_up()
    expect broken_rule([insert_species(3, introduced_by: none), insert_range(3)]) is none
    renamed: List<sql.Statement> = [
      insert_revision(1, "redescription", 1, 1),
      retire(3, revision_id: 1),
      "insert into species values (4, 'vera', 'vera', 1, null, 1)",
      insert_range(4),
    ]
    expect broken_rule(renamed) is none
    expect broken_rule([insert_species(5, introduced_by: none), insert_range(5)])
      == "name_has_one_standing_bearer"

    brought_back = [retire(4, revision_id: 2), insert_species(5, introduced_by: 2), insert_range(5)]
    expect broken_rule([insert_revision(2, "redescription", 1, 1)] + brought_back) is none
  })
}

test "a withdrawal is saved whole, by a taxonomist, and with just the species that were retired" {
  with_server(() => {
    _ = Reef.set_up().split_ficta()
    _ = (hire("rae", "reviewer"), hire("tam", "taxonomist"))
    whole = withdraw_directly(2, 1, [1])
    expect broken_rule([whole[0], whole[1]]) == "withdrawal_is_whole"
    expect broken_rule([whole[0], whole[2]]) == "withdrawal_is_whole"
    expect broken_rule([whole[1]]) == "withdrawn_with_its_revision"
    expect broken_rule(whole + ["update species set withdrawn_by = 2 where id = 2"])
      == "withdrawn_while_current"
    expect broken_rule(withdraw_directly(2, 1, [1, 2])) == "revision_stays_whole"
    expect broken_rule(withdraw_directly(2, 1, [2])) == "species_only_ends_or_is_restored"
    expect broken_rule(withdraw_directly(2, 1, [1], by: 2)) == "withdrawal_is_a_taxonomists"
    expect broken_rule(withdraw_directly(2, 1, [1], by: 3)) is none
  })
}

test "a withdrawal is final" {
  with_server(() => {
    _ = Reef.set_up().split_ficta()
    expect broken_rule(withdraw_directly(2, 1, [1])) is none
    expect broken_rule(withdraw_directly(3, 1, [1])) == "withdrawal_revision_id_key"
    expect broken_rule(["update withdrawal set reason = 'Another'"]) == "withdrawal_is_final"
    expect broken_rule(["delete from withdrawal"]) == "withdrawn_with_its_revision"
    expect broken_rule(["update species set withdrawn_by = null where id = 3"])
      == "withdrawal_is_whole"
    expect broken_rule([retire(1, revision_id: 1)]) == "withdrawal_is_whole"
    expect broken_rule([insert_revision(3, "redescription", 1, 1), retire(3, revision_id: 3)])
      == "withdrawn_while_current"
    expect broken_rule([
      "insert into species values (6, 'ima', 'ima', null, null, 1)",
      insert_range(6),
    ]) == "name_has_one_standing_bearer"
  })
}

test "a revision can't be withdrawn from under one that depends on it" {
  with_server(() => {
    _ = Reef.set_up().split_ficta()

    // Falsa takes the name ficta and passes it on, and then alta is retired.
    for (id, name) in [(2, "ficta"), (6, "vera"), (3, "summa")] {
      successor = scenes.species_body(name, [scenes.range(1, 0, 30)])
      body = scenes.revision_body("redescription", [id], [successor])
      expect admin().post("/revisions", body).status() == 201
    }

    expect broken_rule(withdraw_directly(5, 1, [1])) == "withdrawn_while_current"
    expect broken_rule(withdraw_directly(5, 4, [3])) is none
    expect broken_rule(withdraw_directly(6, 1, [1])) == "name_has_one_standing_bearer"
    expect broken_rule(
      withdraw_directly(6, 3, [6]) + withdraw_directly(7, 2, [2]) + withdraw_directly(8, 1, [1])
    ) is none
  })
}

// The first release's rows, after it split ficta (1) into alta (3) and ima (4). The block makes
// them one transaction.
const first_release_rows: Sql = """
  do $$ begin
  insert into region values (1, 'North', 'north');
  insert into site values (1, 1, 'Wall', 'wall');
  insert into revision (kind, reference, taxonomist_id) values ('split', 'A paper', 1);
  insert into species (name, name_key, introduced_by, retired_by)
  values ('ficta', 'ficta', null, 1), ('falsa', 'falsa', null, null),
    ('alta', 'alta', 1, null), ('ima', 'ima', 1, null);
  insert into species_range
  values (1, 1, 0, 30), (2, 1, 0, 30), (3, 1, 0, 5), (3, 1, 8, 15), (4, 1, 10, 30);
  insert into survey (site_id, diver_id, surveyed_on, colonies) values (1, 1, '2020-01-01', 3);
  insert into sighting (survey_id, written_name, depth_m, colonies, version, is_firm, species_ids)
  values (1, 'ficta', 12, 3, 2, false, array[3, 4]);
  insert into identification (sighting_id, version, is_firm, species_ids, revision_id)
  values (1, 1, true, array[1], null), (1, 2, false, array[3, 4], 1);
  end $$
  """

test "the first release's database is brought under the later rules" {
  with_upgrade_from(:first, first_release_rows, () => {
    expect broken_rule([insert_range(3)]) == "species_is_whole"
    lata = scenes.species_body("lata", [scenes.range(1, 0, 30)])
    expect scenes.revise("lump", [3, 4], [lata]).status() == 201
    expect scenes.identified(1) == ["lata"]
  })
}

// Species 2 and 3 have the same name but for a no-break space, and so do regions 1 and 2.
const rows_with_odd_spaces: Sql = """
  insert into region (name, name_key)
  values ('N', 'north' || chr(160) || 'bank'), ('N', 'north' || chr(8201) || 'bank');
  insert into site (region_id, name, name_key) values (1, 'W', 'the ' || chr(12288) || 'wall');
  insert into species (name, name_key)
  values ('one', 'a.' || chr(160) || 'ficta'), ('two', 'a.' || chr(160) || 'ima'), ('three', 'a. ima');
  insert into species_range select id, 1, 0, 30 from species
  """

test "names that the first release stored with other kinds of space are still found" {
  with_upgrade_from(:first, rows_with_odd_spaces, () => {
    slate = ["A. ficta", "A.\u{a0}ficta", "A.\u{a0}ima"].map(name => scenes.seen(name, 5, 1))
    expect scenes.identified(scenes.log(1, slate)) == ["one", "one", "three"]
    expect admin().post("/regions", `{"name":"North Bank"}`).status() == 409
    expect admin().post("/sites", scenes.site_body("The Wall", 1)).status() == 409
  })
}

// The first release took each pasted name for a new one. The second ima was then retired, and so
// was the first ficta. Only the second alta is a successor that kept its name.
const rows_with_look_alikes: Sql = """
  do $$ begin
  insert into region values (1, 'North', 'north');
  insert into site values (1, 1, 'Wall', 'wall');
  insert into revision (kind, reference, taxonomist_id)
  select 'redescription', 'A paper', 1 from generate_series(1, 3);
  insert into species (name, name_key, introduced_by, retired_by)
  select name, name, introduced_by, retired_by from (values
    ('a. ima', null, null), ('a.' || chr(160) || 'ima', null, 1), ('vera', 1, null),
    ('a. ficta', null, 2), ('a.' || chr(160) || 'ficta', null, null), ('lata', 2, null),
    ('a. alta', null, 3), ('a.' || chr(160) || 'alta', 3, null)
  ) as listed (name, introduced_by, retired_by);
  insert into species_range select id, 1, 0, 30 from species;
  end $$
  """

test "a look-alike doesn't take a name over just because one of the two is retired" {
  with_upgrade_from(:first, rows_with_look_alikes, () => {
    slate = ["A. ima", "A. ficta", "A. alta"].map(name => scenes.seen(name, 5, 1))
    expect scenes.identified(scenes.log(1, slate)) == ["a. ima", "lata", "a.\u{a0}alta"]
    expect admin().get("/species?name=a.%20alta").int_at("items.size") == 2
  })
}

// Species 2 and 3 look the same, and so do regions 1 and 2.
const rows_with_invisible_characters: Sql = """
  insert into region (name, name_key) values ('N', 'no' || chr(173) || 'rth'), ('N', 'north');
  insert into site (region_id, name, name_key) values (1, 'W', chr(65279) || ' wall');
  insert into species (name, name_key)
  select name, name from unnest(array[
    've' || chr(8203) || chr(769) || 'ra', 'i' || chr(173) || 'ma', 'ima', chr(8203)]) as name;
  insert into species_range select id, 1, 0, 30 from species
  """

test "names that were stored with invisible characters are still found" {
  with_upgrade_from(:first, rows_with_invisible_characters, () => {
    slate = ["Véra", "Ima", "I\u{ad}ma"].map(name => scenes.seen(name, 5, 1))
    survey = admin().get("/surveys/{scenes.log(1, slate)}")
    expect List.filled_by(3, i => survey.int_at("sightings.{i}.species.id")) == [1, 3, 3]
    expect admin().get("/species").int_at("items.size") == 4
    expect admin().post("/sites", scenes.site_body("Wall", 1)).status() == 409
  })
}

// Each region's key has the character whose code is its id. No other plane has an invisible one.
const a_region_for_each_character: Sql = """
  insert into region select code, 'N', code || chr(code) || 'x'
  from (select generate_series(1, 55295) union all select generate_series(57344, 131071)
    union all select generate_series(917504, 921700)) as codes (code)
  """

test "the migration drops just the characters that a key does" {
  set_time_limit(2m)
  with_upgrade_from(:first, a_region_for_each_character, () => {
    var dropped = List<List<Text?>>()
    for code in u32(1)..=0x10ffff {
      if Char.of(code) is some(c) and names.key("1{c}x") == "1x" { dropped.push(["{code}"]) }
    }

    expect test_db.rows("select id from region where name_key = id || 'x' order by id") == dropped
  })
}

test "the first admin has no stored token, even if an earlier release gave it one" {
  with_upgrade_from(:first, "update account set token_hash = 'old'", () => {
    expect test_db.rows("select id from account where token_hash is not null").is_empty()
    expect broken_rule(["update account set token_hash = 'new'"]) == "account_has_one_token"
  })
}
