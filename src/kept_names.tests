// What a name means on a survey, around a revision that gives it to a successor, and around its
// withdrawal. These are on the small reef, and the clock starts at 09:00 UTC on 1 March.
//
// A split that keeps ficta's name gives it to species 3, in place of alta.
import keys
import sql
import tasks
import time
import server/scenarios { day, move_clock }
import ./releases { with_upgrade_from }
import ./scenes { admin, histories, identified, revise, seen }
import ./small_reef { ficta, ficta_id, ima, ima_id, una, una_id }
import ./small_reef { add_altera, log_slate, redescribe, split, split_body, species_at, with_reef }
import ./statements { hold, lock_the_turn }

with scenarios
with Keys, keys.KeyChecks = scenes.test_keys()

fn set_clock(to: Str) {
  move_clock((time.parse(to) else panic("that's a time")) - Clock.now())
}

const through_the_ranges: List<Text> = ["1, then 3", "1, then 3|4?", "1, then 4"]
const firm_as_the_new_ficta: List<Text> = ["3", "3", "3"]

test "a survey dated the day after a split ends the same, whichever is entered first" {
  with_reef(() => {
    before = log_slate("2027-03-02")
    _ = split(shallow: ficta)
    for id in [before, log_slate("2027-03-02")] {
      expect identified(id) == [ficta, "{ficta}|{ima}?", ima]
      expect histories(id) == through_the_ranges
    }

    listed = admin().get("/sites/1/species")
    expect listed.int_at("firm.size") == 2 and listed.int_at("undecided.size") == 1
    expect listed.int_at("firm.0.species.id") == ima_id and listed.int_at("firm.0.colonies") == 14
    expect listed.int_at("firm.1.species.id") == 3 and listed.int_at("firm.1.colonies") == 6
    expect listed.int_at("undecided.0.colonies") == 8 and listed.int_at("colonies") == 28

    queue = admin().get("/reviews")
    expect queue.int_at("items.size") == 2
    expect queue.int_at("items.0.id") == 2 and queue.int_at("items.1.id") == 5
  })
}

test "a kept name has its new sense on a survey dated two days after the split" {
  with_reef(() => {
    _ = split(shallow: ficta)
    move_clock(day)
    expect histories(log_slate("2027-03-03")) == firm_as_the_new_ficta
  })
}

test "a name that no species had before can be used at once" {
  with_reef(() => {
    _ = split(shallow: ficta)
    expect histories(scenes.log(1, [seen(ima, 5, 1)], "2027-03-02")) == ["4"]
  })
}

// In any other zone, one end of the day falls on another date. London is on UTC in March, but not
// in July.
test "a revision's day is its day in UTC, at whatever hour it was entered" {
  (month, hour) = (each("2027-03", "2027-07"), each("00:00", "00:30", "23:30", "23:59"))
  with_reef(() => {
    set_clock("{month}-01T{hour}:00Z")
    _ = split(shallow: ficta)
    set_clock("{month}-03T09:00:00Z")
    expect histories(log_slate("{month}-02")) == through_the_ranges
    expect histories(log_slate("{month}-03")) == firm_as_the_new_ficta
  })
}

test "a name that a lump keeps has its earlier sense for a day" {
  with_reef(() => {
    expect revise("lump", [una_id, add_altera()], [species_at(una, 0, 20)]).status() == 201
    move_clock(day * 2)
    expect histories(scenes.log(1, [seen(una, 25, 1)], "2027-03-02")) == ["2, then 4?"]
    expect histories(scenes.log(1, [seen(una, 25, 1)], "2027-03-03")) == ["4"]
  })
}

test "a name that's kept on two days running has each of its senses in turn" {
  with_reef(() => {
    _ = split(shallow: ficta)
    move_clock(day)
    expect redescribe(3, ficta, 0, 8).status() == 201
    move_clock(day * 2)
    slate = [seen(ficta, 12, 1)]
    expect histories(scenes.log(1, slate, "2027-03-02")) == ["1, then 3|4?, then 4|5?"]
    expect histories(scenes.log(1, slate, "2027-03-03")) == ["3, then 5?"]
    expect histories(scenes.log(1, slate, "2027-03-04")) == ["5"]
  })
}

test "a retired name that's brought back has its earlier sense for a day" {
  with_reef(() => {
    expect redescribe(ficta_id, ima, 0, 30).status() == 201
    move_clock(day * 5)
    expect redescribe(una_id, ficta, 0, 30).status() == 201
    move_clock(day)
    expect histories(scenes.log(1, [seen(ficta, 5, 1)], "2027-03-07")) == ["1, then 3"]
    expect histories(scenes.log(1, [seen(ficta, 5, 1)], "2027-03-08")) == ["4"]
  })
}

// A write ahead of it could be a survey dated 3 March, which is allowed once it's past midnight.
// Without the key, a scene's `now()` wouldn't be fixed until after the wait, though a real one is.
test "a split that waits for its turn until after midnight dates from the new day" {
  with_reef(() => {
    set_clock("2027-03-01T23:59:59Z")
    taxonomist = admin().with_header("idempotency-key", "the split")
    _ = tasks.all(
      () => hold(lock_the_turn(), seconds: 2),
      () => {
        _ = tasks.sleep(200ms)
        expect taxonomist.post("/revisions", split_body(shallow: ficta)).status() == 201
      },
    )

    expect histories(log_slate("2027-03-03")) == through_the_ranges
  })
}

test "a withdrawal's day is its day in UTC, at whatever hour it was entered" {
  (month, hour) = (each("2027-03", "2027-07"), each("00:00", "00:30", "23:30", "23:59"))
  with_reef(() => {
    _ = split(shallow: ficta)
    set_clock("{month}-10T{hour}:00Z")
    expect scenes.withdraw(1).status() == 200
    set_clock("{month}-12T09:00:00Z")
    expect histories(log_slate("{month}-11")) == List.filled(3, "3, then 1")
    expect histories(log_slate("{month}-12")) == ["1", "1", "1"]
  })
}

test "a withdrawal that waits for its turn until after midnight dates from the new day" {
  with_reef(() => {
    _ = split(shallow: ficta)
    set_clock("2027-03-10T23:59:59Z")
    taxonomist = admin().with_header("idempotency-key", "the withdrawal")
    _ = tasks.all(
      () => hold(lock_the_turn(), seconds: 2),
      () => {
        _ = tasks.sleep(200ms)
        expect taxonomist.post("/revisions/1/withdrawal", `{"reason":"A slip"}`).status() == 200
      },
    )

    expect histories(log_slate("2027-03-12")) == List.filled(3, "3, then 1")
  })
}

// The second split's ficta is species 5, and its ima is 6. The redescription's ima is 7.
test "a name that only withdrawn species have had means the first that hasn't lost it" {
  with_reef(() => {
    _ = split(shallow: ficta)
    expect scenes.withdraw(1).status() == 200
    _ = split(shallow: ficta)
    move_clock(day * 4)
    slate = [seen(ima, 20, 1)]
    expect histories(scenes.log(1, slate, "2027-03-02")) == ["6"]
    expect histories(scenes.log(1, slate, "2027-03-03")) == ["6"]

    expect redescribe(6, ima, 10, 30).status() == 201
    move_clock(day * 3)
    for id in [4, 3] { expect scenes.withdraw(id).status() == 200 }

    move_clock(day)
    for (dated, history) in [
      ("02", "6, then 1"),
      ("03", "6, then 1"),
      ("06", "6, then 1"),
      ("07", "7, then 6, then 1"),
      ("09", "7, then 6, then 1"),
      ("10", "6, then 1"),
    ] {
      expect histories(scenes.log(1, slate, "2027-03-{dated}")) == [history]
    }
  })
}

// An earlier release stored the split, and then took the slate of 2 March in the new sense.
const rows_in_the_new_sense: Sql = """
  do $$ begin
  insert into region values (1, 'North', 'north');
  insert into site values (1, 1, 'Wall', 'wall');
  insert into revision (kind, reference, taxonomist_id, retired_count, successor_count)
  values ('split', 'A paper', 1, 1, 2);
  insert into species (name, name_key, introduced_by, retired_by, range_count)
  values ('Acropora ficta', 'acropora ficta', null, 1, 1), ('Porites una', 'porites una', null, null, 1),
    ('Acropora ficta', 'acropora ficta', 1, null, 1), ('Acropora ima', 'acropora ima', 1, null, 1);
  insert into species_range values (1, 1, 0, 30), (2, 1, 0, 20), (3, 1, 0, 15), (4, 1, 10, 30);
  insert into survey (site_id, diver_id, surveyed_on, colonies) values (1, 1, '2027-03-02', 14);
  insert into sighting (survey_id, written_name, depth_m, colonies, is_firm, species_ids)
  select 1, 'Acropora ficta', depth_m, colonies, true, array[3]
  from (values (5, 3), (12, 4), (25, 7)) as slate (depth_m, colonies);
  insert into identification select id, 1, true, species_ids from sighting;
  end $$
  """

test "sightings that were stored in the new sense stay as they are" {
  with_upgrade_from(:before_a_kept_names_extra_day, rows_in_the_new_sense, () => {
    expect histories(log_slate("2027-03-02")) == through_the_ranges
    expect identified(1) == [ficta, ficta, ficta]
    expect histories(1) == firm_as_the_new_ficta
  })
}
