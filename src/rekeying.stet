// A migration that brings the keys which earlier releases stored into line with names.key.
import sql

// Where look-alikes now want one key, the plainly written one gets it, or else the one that had it,
// or else the older. Species share it only if one was retired before the other was introduced. One
// that can't have its key gets one with two spaces in a row, which no name has.
pub const rekey_names: Sql = """
  create function without_oddities(key text) returns text language sql as $$
    select regexp_replace(
      regexp_replace(key,
        '[\\u0001-\\u0008\\u000e-\\u001f\\u007f-\\u0084\\u0086-\\u009f\\u00ad\\u034f\\u061c\\u115f\\u1160'
        '\\u17b4\\u17b5\\u180b-\\u180f\\u200b-\\u200f\\u202a-\\u202e\\u2060-\\u206f\\u3164\\ufe00-\\ufe0f'
        '\\ufeff\\uffa0\\ufff0-\\ufff8\\U0001bca0-\\U0001bca3\\U0001d173-\\U0001d17a\\U000e0000-\\U000e0fff]',
        '', 'g'),
      '[\\u0085\\u00a0\\u1680\\u2000-\\u200a\\u2028\\u2029\\u202f\\u205f\\u3000]', ' ', 'g') $$;
  create function rekeyed(key text) returns text language sql as $$
    select normalize(trim(regexp_replace(without_oddities(key), ' +', ' ', 'g')), nfc) $$;

  update region set name_key = rekeyed(name_key)
  where name_key <> rekeyed(name_key) and id in (
    select distinct on (rekeyed(name_key)) id from region
    order by rekeyed(name_key), name_key <> rekeyed(name_key), id);
  update site set name_key = rekeyed(name_key)
  where name_key <> rekeyed(name_key) and id in (
    select distinct on (region_id, rekeyed(name_key)) id from site
    order by region_id, rekeyed(name_key), name_key <> rekeyed(name_key), id);

  create temporary table wanted_key on commit drop as
  select id, rekeyed(name_key) as key, name <> without_oddities(name) as is_odd,
    name_key <> rekeyed(name_key) as is_new
  from species;
  alter table species disable trigger user;
  update species set name_key = name_key || '  ' || id;
  do $$
  declare
    wanted record;
  begin
    for wanted in select * from wanted_key order by is_odd, is_new, id loop
      update species set name_key = wanted.key
      where id = wanted.id and not exists (
        select from species other
        where other.name_key = wanted.key
          and (other.retired_by <= species.introduced_by
            or species.retired_by <= other.introduced_by) is not true);
    end loop;
  end $$;
  alter table species enable trigger user;
  drop function rekeyed, without_oddities
  """
