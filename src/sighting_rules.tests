import keys
import sql { Statement }
import server/scenarios
import server/test_db
import ./identify { Identification }
import ./scenes { Reef, admin, hire, identified, log, seen, with_server }
import ./statements { broken_rule, insert_range, insert_revision, insert_species, retire }
import ./statements { withdraw_directly }

with scenarios
with Keys, keys.KeyChecks = scenes.test_keys()

// Leaves sighting 1 undecided between alta (3) and ima (4), and sighting 2 as alta, at version 2.
fn set_up() {
  reef = Reef.set_up()
  _ = log(reef.north_site, [seen("ficta", 12, 6), seen("ficta", 5, 1)])
  _ = reef.split_ficta()
}

fn set_sighting(id: Int, version: Int, is_firm: Bool, species_ids: [Int]) -> Statement {
  """
    update sighting
    set version = {version}, is_firm = {is_firm}, species_ids = {species_ids}::bigint[]
    where id = {id}
    """
}

fn add_decision(id: Int, version: Int, species_id: Int, by: Int = 1) -> Statement {
  """
    insert into identification (sighting_id, version, is_firm, species_ids, reviewer_id)
    values ({id}, {version}, true, array[{species_id}::bigint], {by})
    """
}

fn decide(id: Int, version: Int, species_id: Int, by: Int = 1) -> List<Statement> {
  [set_sighting(id, version, true, [species_id]), add_decision(id, version, species_id, by)]
}

fn reassign(id: Int, version: Int, revision_id: Int, outcome: Identification) -> List<Statement> {
  (is_firm, species_ids) = (outcome is :firm(_), outcome.possible_species())
  [
    set_sighting(id, version, is_firm, species_ids),
    """
      insert into identification (sighting_id, version, is_firm, species_ids, revision_id)
      values ({id}, {version}, {is_firm}, {species_ids}::bigint[], {revision_id})
      """,
  ]
}

fn restore(id: Int, version: Int, revision_id: Int, outcome: Identification) -> List<Statement> {
  (is_firm, species_ids) = (outcome is :firm(_), outcome.possible_species())
  [
    set_sighting(id, version, is_firm, species_ids),
    """
      insert into identification (sighting_id, version, is_firm, species_ids, withdrawn_revision_id)
      values ({id}, {version}, {is_firm}, {species_ids}::bigint[], {revision_id})
      """,
  ]
}

// This undoes a transaction that has passed its checks, so that each starts from the same rows.
fn undo() -> List<Statement> {
  ["set constraints all immediate", "select break_rule('passed')"]
}

// Logs survey 9, whose one sighting is also number 9. The last statement begins its history.
fn log_directly(species_id: Int, site_id: Int = 1, depth_m: Int = 5) -> List<Statement> {
  [
    "insert into survey values (9, {site_id}, 1, '2020-01-01', 1)",
    "insert into sighting values (9, 9, 'a', {depth_m}, 1, 1, true, array[{species_id}::bigint])",
    "insert into identification values (9, 1, true, array[{species_id}::bigint])",
  ]
}

// Replaces a species with number 6, and leaves its sightings as they are.
fn redescribe_directly(species_id: Int) -> List<Statement> {
  [
    insert_revision(2, "redescription", 1, 1),
    retire(species_id, 2),
    insert_species(6, 2),
    insert_range(6),
  ]
}

test "a sighting is always what the last entry of its history says" {
  with_server(() => {
    set_up()
    rule = "sighting_is_its_last_entry"
    expect broken_rule([set_sighting(2, 2, true, [4])]) == rule
    expect broken_rule([set_sighting(2, 2, false, [3])]) == rule
    expect broken_rule([set_sighting(2, 3, true, [3])]) == rule
    expect broken_rule([add_decision(1, 3, 4)]) == rule
    expect broken_rule([set_sighting(1, 3, true, [3]), add_decision(1, 3, 4)]) == rule
    expect broken_rule(log_directly(2)[..2]) == rule

    // This would take a decision back to an entry that's real, but no longer the last.
    expect broken_rule(decide(1, 3, 4)) is none
    expect broken_rule([set_sighting(1, 2, false, [3, 4])]) == rule
    expect identified(1) == ["ima", "alta"]
  })
}

test "no sighting rests under a retired species, or has one as a candidate" {
  with_server(() => {
    set_up()
    rule = "sighting_has_current_species"
    expect broken_rule(log_directly(1)) == rule
    expect broken_rule(log_directly(99)) == rule
    expect broken_rule(decide(1, 3, 1)) == rule
    expect broken_rule(redescribe_directly(4)) == rule
    expect broken_rule(redescribe_directly(3) + decide(1, 3, 4)) == rule
    expect broken_rule(redescribe_directly(3) + decide(1, 3, 4) + decide(2, 3, 6)) is none
    expect broken_rule(log_directly(2)) is none
    expect test_db.rows("select id from unchecked_write").is_empty()
  })
}

// Otherwise a survey and a revision could each pass its checks before the other had committed.
test "a writer that skips its turn is made to take it" {
  with_server(() => {
    set_up()

    // A row's xmax is the last transaction that locked it.
    has_turn: List<Statement> = [
      "select break_rule('has_turn') from turn where xmax = pg_current_xact_id()::xid",
    ]
    expect broken_rule([insert_revision(2, "redescription", 1, 1)] + has_turn)
      == "revision_stays_whole"
    expect broken_rule(redescribe_directly(2) + has_turn) == "has_turn"
    expect broken_rule(log_directly(2)[..2] + has_turn) == "has_turn"
    expect broken_rule([set_sighting(1, 3, true, [4])] + has_turn) == "has_turn"
  })
}

test "of all that a split could make of a sighting, the database accepts only the right one" {
  with_server(() => {
    set_up()
    outcomes: List<Identification> = [
      :firm(2),
      :firm(3),
      :firm(4),
      :firm(5),
      :undecided([3]),
      :undecided([3, 4]),
      :undecided([4, 3]),
      :undecided([3, 4, 5]),
    ]
    cases: List<(Int, Int, Identification)> = [
      (1, 0, :firm(3)),
      (1, 10, :undecided([3, 4])),
      (1, 15, :undecided([3, 4])),
      (1, 16, :firm(4)),
      (1, 31, :undecided([3, 4, 5])),
      (2, 12, :firm(5)),
    ]

    for (site_id, depth_m, right) in cases {
      for outcome in outcomes {
        expect broken_rule(log_directly(1, site_id, depth_m) + reassign(9, 2, 1, outcome) + undo())
          == if outcome == right { "passed" } else { "reassignment_follows_the_ranges" }
      }
    }
  })
}

test "a revision can't settle a sighting that may still be another species" {
  with_server(() => {
    set_up()
    rule = "reassignment_follows_the_ranges"
    expect broken_rule(redescribe_directly(4) + reassign(1, 3, 2, :firm(6))) == rule
    expect broken_rule(redescribe_directly(4) + reassign(1, 3, 2, :undecided([6]))) == rule
    expect broken_rule(redescribe_directly(4) + reassign(1, 3, 2, :undecided([3, 6]))) is none
  })
}

test "a revision changes only its own species' sightings, and in its turn" {
  with_server(() => {
    set_up()
    rule = "revisions_apply_in_order"
    expect broken_rule(reassign(1, 3, 1, :firm(3))) == rule
    expect broken_rule(redescribe_directly(2) + reassign(2, 3, 2, :undecided([3, 6]))) == rule

    for (id, name) in [(3, "lata"), (4, "vera")] {
      body = scenes.revision_body(
        "redescription",
        [id],
        [scenes.species_body(name, [scenes.range(1, 0, 30)])],
      )
      expect admin().post("/revisions", body).status() == 201
    }

    late = log_directly(1, depth_m: 12) + reassign(9, 2, 1, :undecided([3, 4]))
    expect broken_rule(
      late + reassign(9, 3, 3, :undecided([3, 7])) + reassign(9, 4, 2, :undecided([7, 6]))
    ) == rule
    expect broken_rule(
      late + reassign(9, 3, 2, :undecided([4, 6])) + reassign(9, 4, 3, :undecided([6, 7]))
    ) is none
  })
}

test "a decision is a reviewer's, is firm, and follows the entry before it" {
  with_server(() => {
    set_up()
    _ = (hire("dee", "diver"), hire("rae", "reviewer"))
    expect broken_rule(decide(1, 3, 4, by: 2)) == "decision_is_a_reviewers"
    expect broken_rule(decide(1, 4, 4, by: 3)) == "history_has_no_gap"
    expect broken_rule([
      set_sighting(2, 3, false, [3]),
      "insert into identification values (2, 3, false, array[3], now(), null, 3)",
    ]) == "a_choice_is_firm"
    expect broken_rule(decide(1, 3, 4, by: 3)) is none
  })
}

test "a commit marks the turn, so that a writer with an older snapshot can't take it" {
  with_server(() => {
    set_up()
    before = test_db.rows("select xmin::text from turn")
    expect broken_rule(redescribe_directly(2)) is none
    expect test_db.rows("select xmin::text from turn") != before
  })
}

test "no sighting rests under a withdrawn species, or has one as a candidate" {
  with_server(() => {
    set_up()
    rule = "sighting_has_current_species"
    (first, second) = (restore(1, 3, 1, :firm(1)), restore(2, 3, 1, :firm(1)))
    expect broken_rule(withdraw_directly(2, 1, [1]) + first) == rule
    expect broken_rule(withdraw_directly(2, 1, [1]) + second) == rule
    expect broken_rule(withdraw_directly(2, 1, [1]) + first + second) is none
    expect broken_rule(log_directly(3)) == rule
    expect broken_rule(decide(1, 4, 4)) == rule

    // Nor is the revision or its withdrawal of any further use.
    expect broken_rule(restore(1, 4, 1, :firm(1))) == "revisions_apply_in_order"
    expect broken_rule(reassign(1, 4, 1, :firm(2))) == "revisions_apply_in_order"
  })
}

test "of all that a withdrawal could make of a sighting, the database accepts only the right one" {
  with_server(() => {
    reef = Reef.set_up()
    _ = scenes.add_species("una", [scenes.range(reef.north, 10, 40)])
    _ = log(reef.north_site, [seen("ficta", 35, 1)])
    lump =
      scenes.revision_body("lump", [1, 3], [scenes.species_body("lata", [scenes.range(1, 0, 50)])])
    expect admin().post("/revisions", lump).int_at("reassigned") == 1

    outcomes: List<Identification> = [
      :firm(1),
      :firm(2),
      :firm(3),
      :undecided([1]),
      :undecided([1, 3]),
      :undecided([3, 1]),
    ]
    withdrawn = withdraw_directly(2, 1, [1, 3])
    put_back = withdrawn + restore(1, 3, 1, :firm(1))

    // The lump moved sighting 1. A reviewer then confirms that, or a diver logs number 9 as lata.
    cases: List<(List<Statement>, Int, Int, Identification)> = [
      (withdrawn, 1, 3, :firm(1)),
      (decide(1, 3, 4) + withdrawn, 1, 4, :firm(3)),
      (put_back + log_directly(4, depth_m: 5), 9, 2, :firm(1)),
      (put_back + log_directly(4, depth_m: 10), 9, 2, :undecided([1, 3])),
      (put_back + log_directly(4, depth_m: 45), 9, 2, :undecided([1, 3])),
      (put_back + log_directly(4, site_id: 2, depth_m: 10), 9, 2, :firm(1)),
    ]
    for (before, id, version, right) in cases {
      for outcome in outcomes {
        expect broken_rule(before + restore(id, version, 1, outcome) + undo())
          == if outcome == right { "passed" } else { "withdrawal_undoes_its_revision" }
      }
    }
  })
}

fn set_depth(id: Int, depth_m: Int?) -> Statement {
  "update sighting set corrected_depth_m = {depth_m}::bigint where id = {id}"
}

fn correct_directly(
  id: Int,
  version: Int,
  old_depth_m: Int?,
  new_depth_m: Int?,
  outcome: Identification,
  by: Int? = 1,
  note: Str? = "Misread",
) -> List<Statement> {
  (is_firm, species_ids) = (outcome is :firm(_), outcome.possible_species())
  [
    set_sighting(id, version, is_firm, species_ids),
    """
      insert into identification
        (sighting_id, version, is_firm, species_ids, reviewer_id, note, old_depth_m, new_depth_m)
      values ({id}, {version}, {is_firm}, {species_ids}::bigint[], {by}, {note},
        {old_depth_m}::bigint, {new_depth_m}::bigint)
      """,
    set_depth(id, new_depth_m),
  ]
}

test "a sighting's depth is its last correction's, and the diver's is shown beside it" {
  with_server(() => {
    set_up()
    rule = "depth_is_its_last_correction"
    expect broken_rule([set_depth(2, 6)]) == rule
    expect broken_rule(correct_directly(2, 3, 5, 6, :firm(3))[..2]) == rule
    expect broken_rule(correct_directly(2, 3, 5, 6, :firm(3))) is none
    expect broken_rule(correct_directly(2, 4, 6, 7, :firm(3))) is none
    stale: List<Int?> = [none, 5, 6]
    for depth_m in stale { expect broken_rule([set_depth(2, depth_m)]) == rule }

    shown = admin().get("/sightings/2")
    expect shown.json_at("depth_m") == "7.0" and shown.json_at("written_depth_m") == "5.0"
  })
}

test "a correction has two different depths, a reviewer and a note" {
  with_server(() => {
    set_up()
    _ = hire("dee", "diver")
    rule = "correction_is_whole"
    expect broken_rule(correct_directly(2, 3, none, 6, :firm(3))) == rule
    expect broken_rule(correct_directly(2, 3, 5, none, :firm(3))) == rule
    expect broken_rule(correct_directly(2, 3, 5, 5, :firm(3))) == rule
    expect broken_rule(correct_directly(2, 3, 5, 6, :firm(3), note: none)) == rule
    expect broken_rule(correct_directly(2, 3, 5, 6, :firm(3), by: none)) == "change_has_one_cause"
    expect broken_rule(correct_directly(2, 3, 5, 6, :firm(3), by: 2)) == "decision_is_a_reviewers"
  })
}

test "a correction begins from the depth that the sighting had" {
  with_server(() => {
    set_up()
    expect broken_rule(correct_directly(2, 3, 4, 6, :firm(3))) == "history_has_no_gap"
    expect broken_rule(correct_directly(2, 3, 5, 6, :firm(3))) is none
    expect broken_rule(correct_directly(2, 4, 5, 7, :firm(3))) == "history_has_no_gap"
  })
}

test "of all that a correction could make of a sighting, the database accepts only the right one" {
  with_server(() => {
    set_up()
    outcomes: List<Identification> = [
      :firm(2),
      :firm(3),
      :firm(4),
      :undecided([4]),
      :undecided([3, 4]),
      :undecided([3, 4, 5]),
    ]

    // A decision for ima lasts at any depth, and an earlier correction isn't one.
    cases: List<(List<Statement>, Int, Int, Int, Identification)> = [
      ([], 3, 12, 9, :firm(3)),
      ([], 3, 12, 10, :undecided([3, 4])),
      ([], 3, 12, 16, :firm(4)),
      ([], 3, 12, 31, :undecided([3, 4, 5])),
      (decide(1, 3, 4), 4, 12, 5, :firm(4)),
      (correct_directly(1, 3, 12, 20, :firm(4)), 4, 20, 5, :firm(3)),
    ]
    for (before, version, old_depth_m, new_depth_m, right) in cases {
      for outcome in outcomes {
        expect broken_rule(
          before + correct_directly(1, version, old_depth_m, new_depth_m, outcome) + undo()
        ) == if outcome == right { "passed" } else { "identification_follows_the_corrected_depth" }
      }
    }
  })
}

test "a later revision and a withdrawal have to go by the corrected depth" {
  with_server(() => {
    set_up()
    expect broken_rule(decide(1, 3, 4) + correct_directly(1, 4, 12, 40, :firm(4))) is none
    expect broken_rule(correct_directly(2, 3, 5, 50, :undecided([3, 4, 5]))) is none

    revised = redescribe_directly(4) + reassign(2, 4, 2, :undecided([3, 5, 6]))
    expect broken_rule(revised + reassign(1, 5, 2, :firm(6))) == "reassignment_follows_the_ranges"
    expect broken_rule(revised + reassign(1, 5, 2, :undecided([6])) + undo()) == "passed"

    // Both are now too deep for ficta, but nobody chose a successor for the second.
    rule = "identification_follows_the_corrected_depth"
    withdrawn = withdraw_directly(2, 1, [1])
    (first, second) = (restore(1, 5, 1, :undecided([1])), restore(2, 4, 1, :firm(1)))
    expect broken_rule(withdrawn + restore(1, 5, 1, :firm(1)) + second) == rule
    expect broken_rule(withdrawn + first + restore(2, 4, 1, :undecided([1]))) == rule
    expect broken_rule(withdrawn + first + second) is none
  })
}
