// The tables. `stet test` checks every statement in the program against them.
import server/db
import server/idempotency_sql

pub type Migrations {}

// At startup the server runs any of these that it hasn't run before. To change a table, add a step
// at the end, and never edit one that has run. For a rule that spans rows, such as a total, add a
// step from server/db_rules (`stet doc SQL-RULES.checked`).
pub Migrations is db.Schema {
  steps = [
    // Another app has another id, so neither starts on the other's database. Only change it if you
    // copy this project to begin a new app.
    db.app_id("21b62a33f44ef028"),
    idempotency_sql.create_table,
    db.step(
      "create_account",
      """
        create table account (
          id bigserial primary key,
          name text not null,
          role text not null,
          token_hash bytea unique);
        insert into account (name, role) values ('admin', 'admin')
        """,
    ),
    db.step(
      "create_region",
      """
        create table region (
          id bigserial primary key,
          name text not null,
          name_key text not null unique)
        """,
    ),
    db.step(
      "create_site",
      """
        create table site (
          id bigserial primary key,
          region_id bigint not null references region,
          name text not null,
          name_key text not null,
          unique (region_id, name_key))
        """,
    ),
    db.step(
      "create_species",
      """
        create table species (
          id bigserial primary key,
          name text not null,
          name_key text not null,
          constraint species_name_is_unique unique (name_key));
        create table species_range (
          species_id bigint not null references species,
          region_id bigint not null references region,
          min_depth_m numeric(6, 1) not null,
          max_depth_m numeric(6, 1) not null,
          check (0 <= min_depth_m and min_depth_m <= max_depth_m));
        create index range_by_species on species_range (species_id);
        create index range_by_region on species_range (region_id)
        """,
    ),
  ]
}
