// Applies a revision or a withdrawal that's just been entered to the stored sightings, as
// identify.stet decides.
import json { Json }
import sql { Row }
import server/db { Tx }
import server/row
import ./access { Turn }
import ./catch_up
import ./identify { Identification }
import ./sightings { Cause, Identified, Sighting }
import ./successions

// How the sightings that changed have ended.
pub data Counts is Json { firm: Int = 0, undecided: Int = 0 }

// A common species can have more sightings than a request has memory for.
const batch_size = 2000

// Gives a new identification to each sighting that may be a species which the revision retired.
pub fn apply(edit tx: Tx, turn: Turn, revision_id: Int) -> Counts {
  revision = successions.revision(edit tx, revision_id)
  var counts = Counts {}
  for batch in sightings_of(edit tx, revision.retired).chunks(batch_size) {
    seen = load(edit tx, batch)
    change_each(edit tx, turn, seen, :revision(revision_id), edit counts, sighting => {
      revision.reidentify(sighting.identified.identification(), sighting.place)
    })
  }

  counts
}

// Does the same for each sighting that may be a successor of a revision that's just been withdrawn.
//
// Most are undone in one step, from their entry before the revision. A corrected sighting can't be,
// since another depth may have given that entry, so it's worked out afresh. Doing that for all of
// them would give the same answers, but each batch would go through every revision since its oldest
// choice, while other writes wait. The one step is also the part that's proved.
pub fn take_back(edit tx: Tx, turn: Turn, revision_id: Int) -> Counts {
  withdrawal = successions.withdrawal(edit tx, revision_id)
  var counts = Counts {}
  for batch in sightings_of(edit tx, withdrawal.reversal.retired).chunks(batch_size) {
    seen = load(edit tx, batch)
    originals = moved_from(edit tx, batch, revision_id)
    corrected = catch_up.afresh(edit tx, seen.filter(sighting => sighting.is_corrected))
    change_each(edit tx, turn, seen, :withdrawal(revision_id), edit counts, sighting => {
      corrected.get(sighting.id) else withdrawal.reidentify(
        sighting.identified.identification(),
        sighting.place,
        originals.get(sighting.id),
      )
    })
  }

  counts
}

fn sightings_of(edit tx: Tx, species_ids: [Int]) -> List<Int> {
  row.required(tx.one<List<Int>>("""
    select array(
      select id from {access.sightings()} where species_ids && {species_ids}::bigint[] order by id)
    """))
}

fn load(edit tx: Tx, ids: [Int]) -> List<Sighting> {
  tx.all<Sighting>("select * from {sightings.all()} where id = any({ids})")
}

fn change_each(
  edit tx: Tx,
  turn: Turn,
  batch: [Sighting],
  cause: Cause,
  edit counts: Counts,
  outcome_for: fn(Sighting) -> Identification,
) {
  var ids_by_outcome = Map<Identification, List<Int>>()
  for sighting in batch {
    ids_by_outcome.get_or_insert(outcome_for(sighting), []).push(sighting.id)
  }

  for outcome, ids in ids_by_outcome {
    sightings.identify_as(edit tx, turn, ids, outcome, cause)
    match outcome {
      :firm(_) => counts.firm += ids.size
      :undecided(_) => counts.undecided += ids.size
    }
  }
}

data EntryBeforeRevision is Row { sighting_id: Int, identified: Identified }

// Returns what these sightings were just before the revision moved them. It leaves out those that
// it never moved, and those that a reviewer has decided or corrected since.
fn moved_from(edit tx: Tx, ids: [Int], revision_id: Int) -> Map<Int, Identification> {
  rows = tx.all<EntryBeforeRevision>("""
    select original.* from unnest({ids}::bigint[]) as wanted (id)
    join lateral (
      select version, revision_id from {access.history()}
      where sighting_id = wanted.id and (revision_id = {revision_id} or reviewer_id is not null)
      order by version desc limit 1) latest on latest.revision_id is not null
    join lateral (
      select sighting_id, is_firm, species_ids from {access.history()}
      where sighting_id = wanted.id and version = latest.version - 1 limit 1) original on true
    """)
  Map.of(rows, original => (original.sighting_id, original.identified.identification()))
}
