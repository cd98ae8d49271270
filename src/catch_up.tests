import keys
import sql
import server/db { Schema }
import server/row
import server/scenarios { day, kill, start, wait }
import server/test_db
import ./database
import ./main
import ./scenes { Reef, admin, identified, log, range, revision_body, seen, species_body }
import ./scenes { with_server }

with scenarios
with Keys, keys.KeyChecks = scenes.test_keys()

test "a late survey goes through every revision that it missed" {
  with_server(() => {
    reef = Reef.set_up()
    slate = [seen("ficta", 5, 1), seen("ficta", 12, 1), seen("ficta", 20, 1), seen("falsa", 5, 1)]
    in_time = log(reef.north_site, slate)
    _ = reef.split_ficta()
    lump = revision_body("lump", [2, 3], [species_body("lata", [range(reef.north, 0, 30)])])
    expect admin().post("/revisions", lump).status() == 201

    expect identified(in_time) == ["lata", "ima|lata?", "ima", "lata"]
    expect identified(log(reef.north_site, slate)) == identified(in_time)
  })
}

test "a name that a successor keeps has its narrow sense from two days later" {
  with_server(() => {
    reef = Reef.set_up()
    both = ["ficta", "ima"].map(name => species_body(name, [range(reef.north, 0, 30)]))
    expect admin().post("/revisions", revision_body("split", [1], both)).status() == 201
    kill()
    wait(day * 3)
    start([])

    slate = [seen("ficta", 5, 1), seen("ima", 5, 1)]
    expect identified(log(reef.north_site, slate, "2027-02-28")) == ["ficta|ima?", "ima"]
    expect identified(log(reef.north_site, slate, "2027-03-01")) == ["ficta|ima?", "ima"]
    expect identified(log(reef.north_site, slate, "2027-03-02")) == ["ficta|ima?", "ima"]
    expect identified(log(reef.north_site, slate, "2027-03-03")) == ["ficta", "ima"]
  })
}

// Revision n replaces species n with species n + 1. Six tables get 2,000 rows each.
const a_long_past: Sql = """
  do $$ begin
  insert into region values (1, 'North', 'north');
  insert into site values (1, 1, 'Wall', 'wall');
  insert into revision (kind, reference, taxonomist_id, retired_count, successor_count)
  select 'redescription', 'A paper', 1, 1, 1 from generate_series(1, 2000);
  insert into species (name, name_key, introduced_by, retired_by, range_count)
  select n, n, nullif(n - 1, 0), nullif(n, 2001), 1 from generate_series(1, 2001) as n;
  insert into species_range select id, 1, 0, 30 from species;
  insert into survey select n, 1, 1, '2026-01-01', 1 from generate_series(101, 2100) as n;
  insert into sighting select id, id, 'a', 5, 1, 1, true, array[2001] from survey;
  insert into identification select id, 1, true, species_ids from sighting;
  end $$
  """

// These sightings missed 1 to 20 revisions each, or 210 in all.
fn add_late_survey(edit tx: Tx) {
  tx.execute("insert into survey values (1, 1, 1, '2020-01-01', 20)")
  tx.execute("""
    insert into sighting
    select n, 1, 'a', n, 1, 1, true, array[2001 - n] from generate_series(1, 20) as n
    """)
  tx.execute(
    "insert into identification select id, 1, true, species_ids from sighting where survey_id = 1"
  )
}

fn rows_touched(edit tx: Tx) -> Int {
  row.required(tx.one<Int>("""
    select sum(seq_tup_read + coalesce(idx_tup_fetch, 0) + n_tup_ins + n_tup_upd)::bigint
    from pg_stat_xact_user_tables
    """))
}

// A scene's statements take no time, so this counts rows. It includes the commit's checks.
test "catching up costs in step with the entries that it adds, however long the past is" {
  set_time_limit(2m)
  statistics: Sql = each("select 1", "analyze")
  test_db.run(main.main, database.Migrations.steps, inserts: [a_long_past, statistics], () => {
    with db.Pool = db.new_pool(), db.Db = test_db.of_scene() {
      touched = db.transaction(tx => {
        turn = access.take_turn(edit tx, access.first_admin())
        add_late_survey(edit tx)
        before = rows_touched(edit tx)
        late_survey(edit tx, turn, survey_id: 1)
        _ = tx.execute_and_count("set constraints all immediate")
        rows_touched(edit tx) - before
      })

      // Postgres may choose to read a table of this size whole, but only once.
      expect touched < 15 * 210 + 6 * 2000
    }

    expect identified(1) == List.filled(20, "2001")
  })
}
