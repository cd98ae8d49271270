// Helpers for the tests that write to a scene's database directly, to try its rules or to hold
// its locks.
import error
import sql { Statement }
import tasks
import server/db
import server/test_db

// Sends these statements in one transaction, as a faulty route or another program might. Returns
// the name of the rule that refuses them, or none if they're saved.
pub fn broken_rule(statements: [Statement]) -> Text? {
  with db.Pool = db.new_pool(), db.Db = test_db.of_scene() {
    db.transaction(tx => {
      for statement in statements { _ = tx.execute_and_count(statement) }
    }) catch error.Error(refusal) {
      if refusal.cause is :constraint(name) | :foreign_key(name) | :duplicate(name) { return name }
      reason: Text = "{refusal}"
      return reason.strip_prefix("it broke the rule ") else fail refusal
    }
  }

  none
}

// A scene's statements take no time. So to keep a write running, this holds a lock that it needs.
// It asks again every second, since a transaction that's idle for longer is ended.
pub fn hold(lock: Statement, seconds: Int) {
  with db.Pool = db.new_pool(), db.Db = test_db.of_scene() {
    db.transaction_no_retry(tx => {
      for _ in 0..seconds {
        _ = tx.execute_and_count(lock)
        _ = tasks.sleep(1s)
      }
    })
  }
}

// Holding this stands in for the writes that get their turn first.
pub fn lock_the_turn() -> Statement { "select from turn for update" }

pub fn insert_revision(
  id: Int,
  kind: Str,
  retired: Int,
  successors: Int,
  by: Int = 1,
) -> Statement {
  """
    insert into revision (id, kind, reference, taxonomist_id, retired_count, successor_count)
    values ({id}, {kind}, 'A paper', {by}, {retired}, {successors})
    """
}

pub fn retire(id: Int, revision_id: Int) -> Statement {
  "update species set retired_by = {revision_id} where id = {id}"
}

pub fn insert_species(id: Int, introduced_by: Int?, range_count: Int = 1) -> Statement {
  """
    insert into species (id, name, name_key, introduced_by, range_count)
    values ({id}, 'nova', 'nova', {introduced_by}, {range_count})
    """
}

pub fn insert_range(species_id: Int) -> Statement {
  "insert into species_range values ({species_id}, 1, 0, 30)"
}

// Adds a withdrawal, then withdraws the revision's successors, and then restores its species.
pub fn withdraw_directly(
  id: Int,
  revision_id: Int,
  restored_ids: [Int],
  by: Int = 1,
) -> List<Statement> {
  [
    """
      insert into withdrawal (id, revision_id, restored_ids, reason, taxonomist_id)
      values ({id}, {revision_id}, {restored_ids}::bigint[], 'A slip', {by})
      """,
    "update species set withdrawn_by = {id} where introduced_by = {revision_id}",
    "update species set retired_by = null where retired_by = {revision_id}",
  ]
}
