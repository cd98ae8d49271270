// Helpers for the tests that start today's server on a database that an earlier release left.
import sql
import server/db { Schema }
import server/test_db
import ./database
import ./main

// Each has the number of migrations that it ran, which never changes.
pub table Release               | steps: Size {
  first                         | 17
  before_a_kept_names_extra_day | 41
  before_withdrawals            | 42
  before_corrections            | 58
  before_lost_names             | 64
}

// Stores `rows` in that release's tables. The server runs the later migrations as it starts.
pub fn with_upgrade_from(release: Release, rows: Sql, scene: fn()) {
  test_db.run(main.main, database.Migrations.steps[..release.steps], inserts: [rows], scene)
}
