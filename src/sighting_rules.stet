// The rules about sightings and their histories that the database checks before each commit. All
// that's in this file is in force.
//
// They aren't steps of server/db_rules, which works a row at a time, and made a large split over
// four times as slow. Here each statement notes the rows that it wrote, and the commit checks them
// all together, with `check_sightings` and `check_entries`.
//
// Each constant is a migration that has run, so never edit one. To change a function, move its
// constant to replaced_rules.stet, write the new one here, and add a step for it to database.stet.
//
// Postgres has no statistics for what a transaction has just written, so the functions steer its
// planner. After a change to those settings, time each test/largest*.py with 1000 as its size.

import sql

// ## The rules

// What has to be true of each sighting at the commit:
// - It's what the last entry of its history says.
// - It has the depth that its last correction gave it, if there is one.
// - Its species or candidates are current. A late survey's aren't until the commit.
pub const check_sightings: Sql = """
  create or replace function check_sightings(ids bigint[]) returns void language plpgsql
  set search_path from current set jit = off set enable_seqscan = off set enable_sort = off
  set plan_cache_mode = force_generic_plan as $$
  declare
    state record;
  begin
    for state in
      select distinct species_ids, (version, is_firm, species_ids) = (
        select version, is_firm, species_ids from identification
        where sighting_id = sighting.id order by version desc limit 1) as is_last_entry,
        corrected_depth_m is not distinct from (
          select new_depth_m from identification
          where sighting_id = sighting.id and new_depth_m is not null
          order by version desc limit 1) as has_last_depth
      from sighting where id = any(ids)
    loop
      if state.is_last_entry is not true then
        perform break_rule('sighting_is_its_last_entry');
      elsif not state.has_last_depth then
        perform break_rule('depth_is_its_last_correction');
      elsif cardinality(state.species_ids) <> (
        select count(*) from species
        where id = any(state.species_ids) and coalesce(retired_by, withdrawn_by) is null)
      then
        perform break_rule('sighting_has_current_species');
      end if;
    end loop;
  end $$
  """

// What has to be true of each entry of a history after its first:
// - It follows the entry before it, and a correction begins from the depth before it.
// - A decision or a correction is by a reviewer or above.
// - A revision or a withdrawal is the earliest that ended any of the sighting's species.
// - A correction gives what `identified_afresh` does, from the species that was last `chosen`. So
//   does a withdrawal, if the sighting has been corrected.
// - Any other withdrawal gives what `restored` does. Its `original` is the entry before the
//   revision's, unless there has been a decision since.
// - A revision gives what `reidentified` does.
//
// Each entry is judged by the depth that its sighting had then, which is `depth_at`. Entries that
// are alike are checked once. `execute` plans the join for the number that there are, which may be
// one or a million.
//
// This step also creates `depth_at`, so its replacement should `create or replace` both.
pub const check_entries: Sql = """
  create function depth_at(wanted_id bigint, at_version bigint) returns numeric
  language plpgsql stable
  set enable_seqscan = off set plan_cache_mode = force_generic_plan as $$ begin
    return coalesce(
      (select new_depth_m from identification
        where sighting_id = wanted_id and version <= at_version and new_depth_m is not null
        order by version desc limit 1),
      (select depth_m from sighting where id = wanted_id));
  end $$;

  create or replace function check_entries(ids bigint[], versions bigint[]) returns void
  language plpgsql
  set search_path from current set jit = off set enable_seqscan = on set enable_sort = off
  set work_mem = '64MB' as $$
  declare
    change record;
  begin
    for change in execute '
      select distinct entry.revision_id, withdrawal.id as withdrawal_id, entry.reviewer_id,
        entry.is_firm, entry.species_ids, previous.species_ids as was, site.region_id,
        original.is_firm as original_is_firm, original.species_ids as original,
        case when sighting.corrected_depth_m is null then sighting.depth_m
          else depth_at(noted.id, noted.version) end as depth_m,
        case when entry.old_depth_m is not null
          then entry.old_depth_m <> depth_at(noted.id, noted.version - 1) end as skips_a_depth,
        case when sighting.corrected_depth_m is not null
          and (entry.new_depth_m is not null or withdrawal.id is not null) then (
          select species_ids from identification
          where sighting_id = noted.id and version < noted.version
            and (version = 1 or (reviewer_id is not null and new_depth_m is null))
          order by version desc limit 1) end as chosen
      from unnest($1, $2) as noted (id, version)
      join identification entry on entry.sighting_id = noted.id and entry.version = noted.version
      left join identification previous
        on previous.sighting_id = noted.id and previous.version = noted.version - 1
      join sighting on sighting.id = noted.id
      join survey on survey.id = sighting.survey_id
      join site on site.id = survey.site_id
      left join withdrawal on withdrawal.revision_id = entry.withdrawn_revision_id
      left join lateral (
        select is_firm, species_ids from identification
        where withdrawal.id is not null and sighting_id = noted.id and version = (
          select case when reviewer_id is null then version - 1 end from identification
          where sighting_id = noted.id and version < noted.version
            and (revision_id = withdrawal.revision_id or reviewer_id is not null)
          order by version desc limit 1)
        limit 1) original on true' using ids, versions
    loop
      if change.was is null or change.skips_a_depth then
        perform break_rule('history_has_no_gap');
      elsif change.reviewer_id is not null then
        if (select role from account where id = change.reviewer_id)
          not in ('reviewer', 'taxonomist', 'admin')
        then
          perform break_rule('decision_is_a_reviewers');
        end if;
      elsif coalesce(change.revision_id, change.withdrawal_id) is distinct from (
        select min(coalesce(retired_by, withdrawn_by)) from species where id = any(change.was))
      then
        perform break_rule('revisions_apply_in_order');
      end if;

      if change.chosen is not null then
        if (change.is_firm, change.species_ids)
          is distinct from identified_afresh(change.chosen, change.region_id, change.depth_m)
        then
          perform break_rule('identification_follows_the_corrected_depth');
        end if;
      elsif change.withdrawal_id is not null then
        if (change.is_firm, change.species_ids) is distinct from restored(
          change.withdrawal_id, change.was, change.original_is_firm, change.original,
          change.region_id, change.depth_m)
        then
          perform break_rule('withdrawal_undoes_its_revision');
        end if;
      elsif change.revision_id is not null then
        if (change.is_firm, change.species_ids)
          is distinct from reidentified(change.revision_id, change.was, change.region_id, change.depth_m)
        then
          perform break_rule('reassignment_follows_the_ranges');
        end if;
      end if;
    end loop;
  end $$
  """

// ## What a sighting has to become
//
// These go by the saved rows alone. They're written apart from the server's own code, so that a
// slip in either, or in loading its inputs, stops the commit.

// What a revision has to make of a sighting.
pub const reidentified: Sql = """
  create function reidentified(
    revised_by bigint, was bigint[], region bigint, depth numeric,
    out is_firm boolean, out species_ids bigint[]
  ) language plpgsql stable
  set enable_seqscan = off set enable_sort = on set plan_cache_mode = force_generic_plan as $$
  declare
    untouched bigint[] := array(
      select id from species where id = any(was) and retired_by is distinct from revised_by
      order by id);
    offered bigint[] := array(
      select id from species where introduced_by = revised_by and (
        select true from species_range
        where species_id = species.id and region_id = region
          and depth between min_depth_m and max_depth_m limit 1)
      order by id);
  begin
    is_firm := cardinality(untouched) = 0 and cardinality(offered) = 1;
    if cardinality(offered) = 0 then
      offered := array(select id from species where introduced_by = revised_by order by id);
    end if;
    species_ids := untouched || offered;
  end $$
  """

// What a withdrawal has to make of a sighting. `original` is what it was before the revision moved
// it, or null if it got to the successors in another way.
pub const restored: Sql = """
  create function restored(
    withdrawal_id bigint, was bigint[], original_is_firm boolean, original bigint[],
    region bigint, depth numeric, out is_firm boolean, out species_ids bigint[]
  ) language plpgsql stable
  set enable_seqscan = off set enable_sort = on set plan_cache_mode = force_generic_plan as $$
  declare
    untouched bigint[] := array(
      select id from species where id = any(was) and withdrawn_by is distinct from withdrawal_id);
    brought_back bigint[] := (select restored_ids from withdrawal where id = withdrawal_id);
    offered bigint[];
  begin
    if original is not null then
      offered := array(select unnest(original) intersect select unnest(brought_back));
      is_firm := original_is_firm;
    else
      offered := array(
        select id from unnest(brought_back) as id where (
          select true from species_range
          where species_id = id and region_id = region
            and depth between min_depth_m and max_depth_m limit 1));
      is_firm := cardinality(untouched) = 0 and cardinality(offered) = 1;
      if cardinality(offered) = 0 then
        offered := brought_back;
      end if;
    end if;
    species_ids := array(select unnest(untouched || offered) order by 1);
  end $$
  """

// What a sighting has to be now, given the species that its diver or a reviewer last chose.
pub const identified_afresh: Sql = """
  create function identified_afresh(
    chosen bigint[], region bigint, depth numeric, out is_firm boolean, out species_ids bigint[]
  ) language plpgsql stable
  set enable_seqscan = off set enable_sort = on set plan_cache_mode = force_generic_plan as $$
  declare
    ending record;
  begin
    is_firm := true;
    species_ids := chosen;
    loop
      select retired_by, withdrawn_by into ending from species where id = any(species_ids)
      order by coalesce(retired_by, withdrawn_by) nulls last limit 1;
      if ending.retired_by is not null then
        select * into is_firm, species_ids
        from reidentified(ending.retired_by, species_ids, region, depth);
      elsif ending.withdrawn_by is not null then
        select * into is_firm, species_ids
        from restored(ending.withdrawn_by, species_ids, null, null, region, depth);
      else
        return;
      end if;
    end loop;
  end $$
  """

// ## Running the checks

// 23R01 is the code that db_rules raises, so the server logs the rule's name and answers 500.
pub const break_rule: Sql = """
  create function break_rule(rule text) returns void language plpgsql as $$ begin
    raise using errcode = '23R01', constraint = rule,
      message = 'the transaction would break the rule ' || rule;
  end $$
  """

// A transaction's rows in unchecked_write are gone by its commit, so no other ever sees them. The
// triggers take the turn themselves, so that even a writer that forgot it can't race a revision.
// Updating its row stops a writer at repeatable read, whose checks wouldn't see this commit.
pub const triggers: Sql = """
  create unlogged table unchecked_write (
    id bigserial primary key,
    sighting_ids bigint[] not null,
    entry_versions bigint[]);
  alter table unchecked_write
    alter sighting_ids set storage external, alter entry_versions set storage external;

  create function note_write() returns trigger language plpgsql
  set search_path from current set enable_seqscan = off set jit = off as $$ begin
    perform from turn for update;
    case tg_table_name
      when 'sighting' then
        insert into unchecked_write (sighting_ids) select array(select id from written);
      when 'identification' then
        insert into unchecked_write (sighting_ids, entry_versions)
        select array_agg(sighting_id), array_agg(version) from written having count(*) > 0;
      when 'species' then
        insert into unchecked_write (sighting_ids)
        select array(select id from sighting where species_ids && array(select id from written));
    end case;
    return null;
  end $$;

  create function check_writes() returns trigger language plpgsql
  set search_path from current set enable_seqscan = off set jit = off as $$ begin
    if exists (select from unchecked_write where id = new.id) then
      perform check_sightings(array(select unnest(sighting_ids) from unchecked_write));
      perform check_entries(array_agg(entry.id), array_agg(entry.version))
      from unchecked_write, unnest(sighting_ids, entry_versions) as entry (id, version)
      where entry_versions is not null and entry.version > 1 having count(*) > 0;
      delete from unchecked_write;
      update turn set id = id;
    end if;
    return null;
  end $$;

  create constraint trigger check_writes after insert on unchecked_write
    deferrable initially deferred for each row execute function check_writes();
  create trigger note_update after update on species
    referencing new table as written execute function note_write();
  create trigger note_insert after insert on sighting
    referencing new table as written execute function note_write();
  create trigger note_update after update on sighting
    referencing new table as written execute function note_write();
  create trigger note_insert after insert on identification
    referencing new table as written execute function note_write()
  """
