// The rules that the database checks a row at a time, before each commit. All that's in this file
// is in force. Those that read other tables for each sighting are in sighting_rules.stet.
//
// Each is a migration that has run, so never edit one. To change a rule, move it to
// replaced_rules.stet, and write the new one here under another name. Then add two steps to
// database.stet: a `db_rules.drop` for the old rule, and the new one.
import server/db { Step }
import server/db_rules

// ## Surveys

pub const survey_is_final: Step = db_rules.on_update("survey_is_final", "survey", "false")
pub const survey_is_kept: Step = db_rules.on_delete("survey_is_kept", "survey", "false")
pub const sighting_is_kept: Step = db_rules.on_delete("sighting_is_kept", "sighting", "false")

// The table's depth_m is the diver's. A correction goes in another column.
pub const divers_record_is_final: Step = db_rules.on_update(
  "divers_record_is_final",
  "sighting",
  """
    new.survey_id = old.survey_id and new.written_name = old.written_name
      and new.depth_m = old.depth_m and new.colonies = old.colonies
    """,
)

pub const colonies_add_up: Step = db_rules.always(
  "colonies_add_up",
  "survey",
  """
    colonies = (select coalesce(sum(colonies), 0) from sighting where survey_id = survey.id)
    """,
)

// ## Histories

pub const history_is_final: Step = db_rules.on_update("history_is_final", "identification", "false")
pub const history_is_kept: Step = db_rules.on_delete("history_is_kept", "identification", "false")

// A diver or a reviewer chooses one species. Only a revision, a withdrawal or a corrected depth can
// leave a sighting undecided.
pub const a_choice_is_firm: Step = db_rules.on_insert(
  "a_choice_is_firm",
  "identification",
  "new.is_firm or num_nonnulls(new.revision_id, new.withdrawn_revision_id, new.new_depth_m) > 0",
)

// ## Sites and species
//
// A reassignment is judged by its site's region, its revision and the successors' ranges, so none
// of those may change. Foreign keys stop a species, a revision or a withdrawal from being deleted.

pub const site_keeps_its_region: Step =
  db_rules.on_update("site_keeps_its_region", "site", "new.region_id = old.region_id")

pub const range_is_final: Step = db_rules.on_update("range_is_final", "species_range", "false")
pub const range_is_kept: Step = db_rules.on_delete("range_is_kept", "species_range", "false")

// No range can be added to a species later.
pub const species_is_whole: Step = db_rules.always(
  "species_is_whole",
  "species",
  "range_count = (select count(*) from species_range where species_id = species.id)",
)

// A current species can be retired or withdrawn, and a retired one can be restored by withdrawing
// the revision that retired it. Nothing else about a species changes.
pub const species_only_ends_or_is_restored: Step = db_rules.on_update(
  "species_only_ends_or_is_restored",
  "species",
  """
    old.withdrawn_by is null and new.name = old.name and new.name_key = old.name_key
      and new.introduced_by is not distinct from old.introduced_by
      and new.range_count = old.range_count
      and (old.retired_by is null or (new.retired_by is null and exists (
        select 1 from withdrawal
        where revision_id = old.retired_by and old.id = any(restored_ids))))
    """,
)

// A name passes on only by a revision, and only once each earlier bearer is retired or withdrawn.
// meanings.meaning relies on this.
pub const name_has_one_standing_bearer: Step = db_rules.always(
  "name_has_one_standing_bearer",
  "species",
  """
    withdrawn_by is not null or not exists (
      select 1 from species earlier
      where earlier.name_key = species.name_key and earlier.id < species.id
        and not coalesce(earlier.retired_by <= species.introduced_by, false)
        and not (earlier.withdrawn_by is not null and species.introduced_by is not null))
    """,
)

// ## Revisions

pub const revision_is_final: Step = db_rules.on_update("revision_is_final", "revision", "false")

pub const revision_is_a_taxonomists: Step = db_rules.on_insert(
  "revision_is_a_taxonomists",
  "revision",
  "(select role from account where id = new.taxonomist_id) in ('taxonomist', 'admin')",
)

// A revision has just the species that it was entered with. Once it's withdrawn, those that it
// retired are listed in its withdrawal.
pub const revision_stays_whole: Step = db_rules.always(
  "revision_stays_whole",
  "revision",
  """
    retired_count = coalesce(
        (select cardinality(restored_ids) from withdrawal where revision_id = revision.id),
        (select count(*) from species where retired_by = revision.id))
      and successor_count = (select count(*) from species where introduced_by = revision.id)
    """,
)

// ## Withdrawals

pub const withdrawal_is_final: Step =
  db_rules.on_update("withdrawal_is_final", "withdrawal", "false")

pub const withdrawal_is_a_taxonomists: Step = db_rules.on_insert(
  "withdrawal_is_a_taxonomists",
  "withdrawal",
  "(select role from account where id = new.taxonomist_id) in ('taxonomist', 'admin')",
)

// A withdrawal restores every species that its revision retired, and withdraws every successor.
pub const withdrawal_is_whole: Step = db_rules.always(
  "withdrawal_is_whole",
  "withdrawal",
  """
    not exists (select 1 from species where retired_by = withdrawal.revision_id)
      and not exists (
        select 1 from species where introduced_by = withdrawal.revision_id and withdrawn_by is null)
    """,
)
