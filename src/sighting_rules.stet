// The rules about sightings and their histories that the database checks before each commit.
//
// They aren't steps of server/db_rules, which works a row at a time, and made a large split over
// four times as slow. Here each statement notes the rows that it wrote, and the commit checks them
// all together. These are migrations, so once one has run, change it by adding another.

import sql

// 23R01 is the code that db_rules raises, so the server logs the rule's name and answers 500.
pub const create_break_rule: Sql = """
  create function break_rule(rule text) returns void language plpgsql as $$ begin
    raise using errcode = '23R01', constraint = rule,
      message = 'the transaction would break the rule ' || rule;
  end $$
  """

// What has to be true of each sighting at the commit. A late survey's aren't current until then.
pub const create_check_sightings: Sql = """
  create function check_sightings(ids bigint[]) returns void language plpgsql
  set search_path from current set enable_seqscan = off set jit = off
  set plan_cache_mode = force_generic_plan as $$ begin
    if exists (
      select from sighting where id = any(ids) and (
        (version, is_firm, species_ids) = (
          select version, is_firm, species_ids from identification
          where sighting_id = sighting.id order by version desc limit 1)
      ) is not true
    ) then
      perform break_rule('sighting_is_its_last_entry');
    end if;

    if exists (
      select from (select distinct species_ids from sighting where id = any(ids)) as possible
      where cardinality(species_ids)
        <> (select count(*) from species where id = any(species_ids) and retired_by is null)
    ) then
      perform break_rule('sighting_has_current_species');
    end if;
  end $$
  """

// A transaction's rows in unchecked_write are gone by its commit, so no other ever sees them. The
// triggers take the turn themselves, so that even a writer that forgot it can't race a revision.
pub const create_triggers: Sql = """
  create unlogged table unchecked_write (id bigserial primary key, sighting_ids bigint[] not null);

  create function note_write() returns trigger language plpgsql
  set search_path from current set enable_seqscan = off set jit = off as $$ begin
    perform from turn for update;
    case tg_table_name
      when 'sighting' then
        insert into unchecked_write (sighting_ids) select array(select id from written);
      when 'identification' then
        insert into unchecked_write (sighting_ids) select array(select sighting_id from written);
      when 'species' then
        insert into unchecked_write (sighting_ids)
        select array(select id from sighting where species_ids && array(select id from written));
    end case;
    return null;
  end $$;

  create function check_writes() returns trigger language plpgsql
  set search_path from current set enable_seqscan = off set jit = off as $$ begin
    if exists (select from unchecked_write where id = new.id) then
      perform check_sightings(array(select distinct unnest(sighting_ids) from unchecked_write));
      delete from unchecked_write;
    end if;
    return null;
  end $$;

  create constraint trigger check_writes after insert on unchecked_write
    deferrable initially deferred for each row execute function check_writes();
  create trigger note_update after update on species
    referencing new table as written execute function note_write();
  create trigger note_insert after insert on sighting
    referencing new table as written execute function note_write();
  create trigger note_update after update on sighting
    referencing new table as written execute function note_write();
  create trigger note_insert after insert on identification
    referencing new table as written execute function note_write()
  """
