// The migrations that make the tables, oldest first. Every statement in the program is checked
// against the tables when it's tested.
//
// The rules that are in force are in row_rules.stet and sighting_rules.stet, apart from the tables'
// own keys and constraints, which are here. Nothing in replaced_rules.stet is in force.
import server/db
import server/db_rules
import server/idempotency_sql
import ./access
import ./rekeying
import ./replaced_rules
import ./row_rules
import ./sighting_rules

pub type Migrations {}

// At startup the server runs any of these that it hasn't run before. To change a table, add a step
// at the end, and never edit one that has run. That includes its name, which the database records.
pub Migrations is db.Schema {
  plain = access.plain_tables

  steps = [
    // Another app has another id, so neither starts on the other's database. Only change it if you
    // copy this project to begin a new app.
    db.app_id("21b62a33f44ef028"),
    idempotency_sql.create_table,
    db.step(
      "create_account",
      """
        create table account (
          id bigserial primary key,
          name text not null,
          role text not null,
          token_hash bytea unique);
        insert into account (name, role) values ('admin', 'admin')
        """,
    ),
    db.step(
      "create_region",
      """
        create table region (
          id bigserial primary key,
          name text not null,
          name_key text not null unique)
        """,
    ),
    db.step(
      "create_site",
      """
        create table site (
          id bigserial primary key,
          region_id bigint not null references region,
          name text not null,
          name_key text not null,
          unique (region_id, name_key))
        """,
    ),

    // The species_name_is_unique that's in force is in create_withdrawal.
    db.step(
      "create_species",
      """
        create table species (
          id bigserial primary key,
          name text not null,
          name_key text not null,
          constraint species_name_is_unique unique (name_key));
        create table species_range (
          species_id bigint not null references species,
          region_id bigint not null references region,
          min_depth_m numeric(6, 1) not null,
          max_depth_m numeric(6, 1) not null,
          check (0 <= min_depth_m and min_depth_m <= max_depth_m));
        create index range_by_species on species_range (species_id);
        create index range_by_region on species_range (region_id)
        """,
    ),
    db.step(
      "create_survey",
      """
        create table survey (
          id bigserial primary key,
          site_id bigint not null references site,
          diver_id bigint not null references account,
          surveyed_on date not null,
          colonies bigint not null);
        create index survey_by_site on survey (site_id, id);
        create table sighting (
          id bigserial primary key,
          survey_id bigint not null references survey,
          written_name text not null,
          depth_m numeric(6, 1) not null check (depth_m >= 0),
          colonies bigint not null check (colonies > 0),
          version bigint not null default 1,
          is_firm boolean not null,
          species_ids bigint[] not null check (cardinality(species_ids) > 0),
          constraint firm_has_one_species check (not is_firm or cardinality(species_ids) = 1));
        create index sighting_by_survey on sighting (survey_id, id)
        """,
    ),
    row_rules.survey_is_final,
    row_rules.survey_is_kept,
    row_rules.sighting_is_kept,
    row_rules.divers_record_is_final,
    row_rules.colonies_add_up,

    // The species_name_is_unique that's in force is in create_withdrawal.
    db.step(
      "create_revision",
      """
        create table turn (id bigint primary key check (id = 1));
        insert into turn values (1);
        create table revision (
          id bigserial primary key,
          kind text not null,
          reference text not null,
          taxonomist_id bigint not null references account,
          made_at timestamptz not null default now());
        alter table species
          add introduced_by bigint references revision,
          add retired_by bigint references revision,
          add check (introduced_by < retired_by),
          drop constraint species_name_is_unique;
        create unique index species_name_is_unique on species (name_key) where retired_by is null;
        create index species_by_name on species (name_key);
        create index species_by_introduction on species (introduced_by);
        create index species_by_retirement on species (retired_by);
        create index sighting_by_species on sighting using gin (species_ids)
        """,
    ),
    db.step(
      "create_identification",
      """
        create table identification (
          sighting_id bigint not null references sighting,
          version bigint not null,
          is_firm boolean not null,
          species_ids bigint[] not null,
          made_at timestamptz not null default now(),
          revision_id bigint references revision,
          primary key (sighting_id, version))
        """,
    ),
    row_rules.history_is_final,
    row_rules.history_is_kept,

    // The change_has_one_cause that's in force is in add_withdrawn_entries.
    db.step(
      "add_reviews",
      """
        alter table identification
          add reviewer_id bigint references account,
          add note text,
          add constraint change_has_one_cause
            check (num_nonnulls(revision_id, reviewer_id) = least(version - 1, 1));
        create index undecided_sighting on sighting (id) where not is_firm
        """,
    ),

    // The first release's keys kept spaces that aren't ASCII. If two names now clash, the one
    // that's plain or older gets the key.
    db.step(
      "respace_name_keys",
      """
        create function respaced(key text) returns text language sql as $$
          select regexp_replace(key,
            '[ \\t-\\r\\u0085\\u00a0\\u1680\\u2000-\\u200a\\u2028\\u2029\\u202f\\u205f\\u3000]+', ' ', 'g') $$;
        update region set name_key = respaced(name_key)
        where name_key <> respaced(name_key) and id in (
          select distinct on (respaced(name_key)) id from region
          order by respaced(name_key), name_key <> respaced(name_key), id);
        update site set name_key = respaced(name_key)
        where name_key <> respaced(name_key) and id in (
          select distinct on (region_id, respaced(name_key)) id from site
          order by region_id, respaced(name_key), name_key <> respaced(name_key), id);
        update species set name_key = respaced(name_key)
        where name_key <> respaced(name_key) and (retired_by is not null or id in (
          select distinct on (respaced(name_key)) id from species where retired_by is null
          order by respaced(name_key), name_key <> respaced(name_key), id));
        drop function respaced
        """,
    ).block_rollback(),

    // Like a survey, a species and a revision record how many parts they have, so that none can be
    // added later. An older build doesn't write these counts.
    db.step(
      "count_ranges",
      """
        alter table species add range_count bigint constraint species_has_a_range check (range_count > 0);
        update species
        set range_count = (select count(*) from species_range where species_id = species.id);
        alter table species alter range_count set not null
        """,
    ).block_rollback(),
    db.step(
      "count_revised_species",
      """
        alter table revision add retired_count bigint, add successor_count bigint;
        update revision set
          retired_count = (select count(*) from species where retired_by = revision.id),
          successor_count = (select count(*) from species where introduced_by = revision.id);
        alter table revision
          alter retired_count set not null,
          alter successor_count set not null,
          add constraint revision_has_its_shape check (
            (kind, least(retired_count, 2), least(successor_count, 2))
              in (('split', 1, 2), ('lump', 2, 1), ('redescription', 1, 1)))
        """,
    ).block_rollback(),
    row_rules.species_is_whole,
    replaced_rules.revision_is_whole,
    row_rules.site_keeps_its_region,
    row_rules.revision_is_final,
    row_rules.range_is_final,
    row_rules.range_is_kept,
    replaced_rules.species_is_only_ever_retired,
    row_rules.revision_is_a_taxonomists,

    db.step(
      "index_range_by_place",
      """
        create index range_by_place on species_range (species_id, region_id, min_depth_m, max_depth_m);
        drop index range_by_species
        """,
    ),
    db.step("create_break_rule", sighting_rules.break_rule),
    db.step("create_check_sightings", replaced_rules.check_sightings_before_withdrawals),
    db.step("create_reidentified", sighting_rules.reidentified),
    db.step("create_check_entries", replaced_rules.check_entries_before_withdrawals),
    db.step("create_sighting_triggers", sighting_rules.triggers),
    db.step("check_stored_sightings", "select check_sightings(array(select id from sighting))"),
    db.step(
      "check_stored_entries",
      """
        select check_entries(array_agg(sighting_id), array_agg(version))
        from identification where version > 1
        """,
    ),
    replaced_rules.only_a_revision_leaves_doubt,

    db.step("rekey_names", rekeying.rekey_names).block_rollback(),
    replaced_rules.name_has_one_bearer_at_a_time,

    // Given a sorted index, Postgres looks for the first revision that retired one of a few species
    // by walking through all of the retired ones.
    db.step(
      "hash_species_by_retirement",
      """
        drop index species_by_retirement;
        create index species_by_retirement on species using hash (retired_by)
        """,
    ),

    // Account 1 signs in with ADMIN_TOKEN, so a stored token would be its second.
    db.step(
      "account_has_one_token",
      """
        update account set token_hash = null where id = 1;
        alter table account
          add constraint account_has_one_token check (id <> 1 or token_hash is null)
        """,
    ),

    // `now()` is when a transaction began, and one that began later may get its turn first. A
    // revision's day decides what names mean, so it can't be earlier than a write that it follows.
    db.step(
      "date_writes_in_their_turn",
      """
        alter table revision alter made_at set default clock_timestamp();
        alter table identification alter made_at set default clock_timestamp()
        """,
    ),

    // A withdrawal takes its id from the revisions' sequence, so ids give the order of both. It
    // records the species that it restores, since they no longer name the revision. An older build
    // would take a withdrawn species for a current one.
    db.step(
      "create_withdrawal",
      """
        create table withdrawal (
          id bigint primary key default nextval('revision_id_seq'),
          revision_id bigint not null unique references revision,
          restored_ids bigint[] not null,
          reason text not null,
          taxonomist_id bigint not null references account,
          made_at timestamptz not null default clock_timestamp(),
          unique (id, revision_id));
        alter table species
          add withdrawn_by bigint,
          add constraint withdrawn_with_its_revision
            foreign key (withdrawn_by, introduced_by) references withdrawal (id, revision_id),
          add constraint withdrawn_while_current
            check (withdrawn_by is null or (introduced_by is not null and retired_by is null));
        drop index species_name_is_unique;
        create unique index species_name_is_unique on species (name_key)
          where retired_by is null and withdrawn_by is null
        """,
    ).block_rollback(),
    row_rules.withdrawal_is_final,
    row_rules.withdrawal_is_a_taxonomists,
    row_rules.withdrawal_is_whole,
    db_rules.drop("revision_is_whole"),
    row_rules.revision_stays_whole,
    db_rules.drop("species_is_only_ever_retired"),
    row_rules.species_only_ends_or_is_restored,
    db_rules.drop("name_has_one_bearer_at_a_time"),
    row_rules.name_has_one_standing_bearer,

    db.step(
      "add_withdrawn_entries",
      """
        alter table identification
          add withdrawn_revision_id bigint references withdrawal (revision_id),
          drop constraint change_has_one_cause,
          add constraint change_has_one_cause check (
            num_nonnulls(revision_id, withdrawn_revision_id, reviewer_id) = least(version - 1, 1))
        """,
    ),
    db_rules.drop("only_a_revision_leaves_doubt"),
    replaced_rules.only_a_taxonomist_leaves_doubt,
    db.step("replace_check_sightings", replaced_rules.check_sightings_before_corrections),
    db.step("create_restored", sighting_rules.restored),
    db.step("replace_check_entries", replaced_rules.check_entries_before_corrections),

    // A sighting's depth_m stays as its diver gave it. An older build would go by that depth, and
    // would take a correction for a decision.
    db.step(
      "add_corrections",
      """
        alter table sighting add corrected_depth_m numeric(6, 1) check (corrected_depth_m >= 0);
        alter table identification
          add old_depth_m numeric(6, 1),
          add new_depth_m numeric(6, 1),
          add constraint correction_is_whole check (
            num_nonnulls(old_depth_m, new_depth_m) = 0
              or (num_nulls(old_depth_m, new_depth_m, reviewer_id, note) = 0
                and old_depth_m <> new_depth_m));
        create index correction_by_sighting on identification (sighting_id, version)
          where new_depth_m is not null
        """,
    ).block_rollback(),
    db.step("check_corrected_sightings", sighting_rules.check_sightings),
    db_rules.drop("only_a_taxonomist_leaves_doubt"),
    row_rules.a_choice_is_firm,
    db.step("create_identified_afresh", sighting_rules.identified_afresh),
    db.step("check_corrected_entries", sighting_rules.check_entries),

    // Postgres takes a unique column for a key, and changing one waits for any transaction that has
    // referred to its row, as a revision does to its taxonomist. A partial index doesn't count.
    db.step(
      "replace_tokens_without_waiting",
      """
        alter table account drop constraint account_token_hash_key;
        create unique index account_token_hash_key on account (token_hash) where token_hash is not null
        """,
    ),
  ]
}
