// Rules that are no longer in force. They're here only because they're migrations, which a new
// database still runs before the steps that replace them. Never edit one.
import sql
import server/db { Step }
import server/db_rules

// ## Dropped rules, which those in row_rules.stet have replaced

pub const revision_is_whole: Step = db_rules.always(
  "revision_is_whole",
  "revision",
  """
    retired_count = (select count(*) from species where retired_by = revision.id)
      and successor_count = (select count(*) from species where introduced_by = revision.id)
    """,
)

pub const species_is_only_ever_retired: Step = db_rules.on_update(
  "species_is_only_ever_retired",
  "species",
  """
    old.retired_by is null and new.name = old.name and new.name_key = old.name_key
      and new.introduced_by is not distinct from old.introduced_by
      and new.range_count = old.range_count
    """,
)

pub const name_has_one_bearer_at_a_time: Step = db_rules.always(
  "name_has_one_bearer_at_a_time",
  "species",
  """
    not exists (
      select 1 from species earlier
      where earlier.name_key = species.name_key and earlier.id < species.id
        and not coalesce(earlier.retired_by <= species.introduced_by, false))
    """,
)

pub const only_a_revision_leaves_doubt: Step = db_rules.on_insert(
  "only_a_revision_leaves_doubt",
  "identification",
  "new.is_firm or new.revision_id is not null",
)

pub const only_a_taxonomist_leaves_doubt: Step = db_rules.on_insert(
  "only_a_taxonomist_leaves_doubt",
  "identification",
  "new.is_firm or new.revision_id is not null or new.withdrawn_revision_id is not null",
)

// ## Earlier versions of the functions in sighting_rules.stet

pub const check_sightings_before_withdrawals: Sql = """
  create function check_sightings(ids bigint[]) returns void language plpgsql
  set search_path from current set jit = off set enable_seqscan = off set enable_sort = off
  set plan_cache_mode = force_generic_plan as $$
  declare
    state record;
  begin
    for state in
      select distinct species_ids, (version, is_firm, species_ids) = (
        select version, is_firm, species_ids from identification
        where sighting_id = sighting.id order by version desc limit 1) as is_last_entry
      from sighting where id = any(ids)
    loop
      if state.is_last_entry is not true then
        perform break_rule('sighting_is_its_last_entry');
      elsif cardinality(state.species_ids)
        <> (select count(*) from species where id = any(state.species_ids) and retired_by is null)
      then
        perform break_rule('sighting_has_current_species');
      end if;
    end loop;
  end $$
  """

pub const check_entries_before_withdrawals: Sql = """
  create function check_entries(ids bigint[], versions bigint[]) returns void language plpgsql
  set search_path from current set jit = off set enable_seqscan = on set enable_sort = off
  set work_mem = '64MB' as $$
  declare
    change record;
  begin
    for change in execute '
      select distinct entry.revision_id, entry.reviewer_id, entry.is_firm, entry.species_ids,
        previous.species_ids as was, site.region_id, sighting.depth_m
      from unnest($1, $2) as noted (id, version)
      join identification entry on entry.sighting_id = noted.id and entry.version = noted.version
      left join identification previous
        on previous.sighting_id = noted.id and previous.version = noted.version - 1
      join sighting on sighting.id = noted.id
      join survey on survey.id = sighting.survey_id
      join site on site.id = survey.site_id' using ids, versions
    loop
      if change.was is null then
        perform break_rule('history_has_no_gap');
      elsif change.reviewer_id is not null then
        if (select role from account where id = change.reviewer_id)
          not in ('reviewer', 'taxonomist', 'admin')
        then
          perform break_rule('decision_is_a_reviewers');
        end if;
      elsif change.revision_id
        is distinct from (select min(retired_by) from species where id = any(change.was))
      then
        perform break_rule('revisions_apply_in_order');
      elsif (change.is_firm, change.species_ids)
        is distinct from reidentified(change.revision_id, change.was, change.region_id, change.depth_m)
      then
        perform break_rule('reassignment_follows_the_ranges');
      end if;
    end loop;
  end $$
  """

pub const check_sightings_before_corrections: Sql = """
  create or replace function check_sightings(ids bigint[]) returns void language plpgsql
  set search_path from current set jit = off set enable_seqscan = off set enable_sort = off
  set plan_cache_mode = force_generic_plan as $$
  declare
    state record;
  begin
    for state in
      select distinct species_ids, (version, is_firm, species_ids) = (
        select version, is_firm, species_ids from identification
        where sighting_id = sighting.id order by version desc limit 1) as is_last_entry
      from sighting where id = any(ids)
    loop
      if state.is_last_entry is not true then
        perform break_rule('sighting_is_its_last_entry');
      elsif cardinality(state.species_ids) <> (
        select count(*) from species
        where id = any(state.species_ids) and coalesce(retired_by, withdrawn_by) is null)
      then
        perform break_rule('sighting_has_current_species');
      end if;
    end loop;
  end $$
  """

pub const check_entries_before_corrections: Sql = """
  create or replace function check_entries(ids bigint[], versions bigint[]) returns void
  language plpgsql
  set search_path from current set jit = off set enable_seqscan = on set enable_sort = off
  set work_mem = '64MB' as $$
  declare
    change record;
  begin
    for change in execute '
      select distinct entry.revision_id, withdrawal.id as withdrawal_id, entry.reviewer_id,
        entry.is_firm, entry.species_ids, previous.species_ids as was, site.region_id,
        sighting.depth_m, original.is_firm as original_is_firm, original.species_ids as original
      from unnest($1, $2) as noted (id, version)
      join identification entry on entry.sighting_id = noted.id and entry.version = noted.version
      left join identification previous
        on previous.sighting_id = noted.id and previous.version = noted.version - 1
      join sighting on sighting.id = noted.id
      join survey on survey.id = sighting.survey_id
      join site on site.id = survey.site_id
      left join withdrawal on withdrawal.revision_id = entry.withdrawn_revision_id
      left join lateral (
        select is_firm, species_ids from identification
        where withdrawal.id is not null and sighting_id = noted.id and version = (
          select case when reviewer_id is null then version - 1 end from identification
          where sighting_id = noted.id and version < noted.version
            and (revision_id = withdrawal.revision_id or reviewer_id is not null)
          order by version desc limit 1)
        limit 1) original on true' using ids, versions
    loop
      if change.was is null then
        perform break_rule('history_has_no_gap');
      elsif change.reviewer_id is not null then
        if (select role from account where id = change.reviewer_id)
          not in ('reviewer', 'taxonomist', 'admin')
        then
          perform break_rule('decision_is_a_reviewers');
        end if;
      elsif coalesce(change.revision_id, change.withdrawal_id) is distinct from (
        select min(coalesce(retired_by, withdrawn_by)) from species where id = any(change.was))
      then
        perform break_rule('revisions_apply_in_order');
      elsif change.withdrawal_id is not null then
        if (change.is_firm, change.species_ids) is distinct from restored(
          change.withdrawal_id, change.was, change.original_is_firm, change.original,
          change.region_id, change.depth_m)
        then
          perform break_rule('withdrawal_undoes_its_revision');
        end if;
      elsif (change.is_firm, change.species_ids)
        is distinct from reidentified(change.revision_id, change.was, change.region_id, change.depth_m)
      then
        perform break_rule('reassignment_follows_the_ranges');
      end if;
    end loop;
  end $$
  """
