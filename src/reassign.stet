// Applies a revision or a withdrawal to stored sightings, as identify.stet decides.
import sql { Row }
import server/db { Tx }
import server/row
import ./access { Turn }
import ./identify { Identification }
import ./sightings { Cause, Identified, Sighting }
import ./species { Ending }

pub data Counts { firm: Int = 0, undecided: Int = 0 }

// A common species can have more sightings than a request has memory for.
const batch_size = 2000

// A withdrawal may restore 100 species with 1,000 ranges each, which is more than one revision can
// introduce. Trying a batch or a survey against those takes longer than a request's usual 250 ms.
pub const withdrawal_cpu = 3s

// Gives a new identification to each sighting that may be a species which the revision retired.
pub fn apply(edit tx: Tx, turn: Turn, revision_id: Int) -> Counts {
  revision = species.revision(edit tx, revision_id)
  var counts = Counts {}
  for batch in sightings_of(edit tx, revision.retired).chunks(batch_size) {
    seen = load(edit tx, batch)
    change_each(edit tx, turn, seen, :revision(revision_id), edit counts, sighting => {
      revision.reidentify(sighting.identified.identification(), sighting.place)
    })
  }

  counts
}

// Does the same for each sighting that may be a successor of a revision that's just been withdrawn.
pub fn take_back(edit tx: Tx, turn: Turn, revision_id: Int) -> Counts {
  withdrawal = species.withdrawal(edit tx, revision_id)
  var counts = Counts {}
  for batch in sightings_of(edit tx, withdrawal.reversal.retired).chunks(batch_size) {
    seen = load(edit tx, batch)
    originals = moved_from(edit tx, batch, revision_id)

    // A corrected sighting can't go back to an earlier entry, which another depth may have given.
    corrected = afresh(edit tx, seen.filter(sighting => sighting.is_corrected))
    change_each(edit tx, turn, seen, :withdrawal(revision_id), edit counts, sighting => {
      corrected.get(sighting.id) else withdrawal.reidentify(
        sighting.identified.identification(),
        sighting.place,
        originals.get(sighting.id),
      )
    })
  }

  counts
}

fn sightings_of(edit tx: Tx, species_ids: [Int]) -> List<Int> {
  row.required(tx.one<List<Int>>("""
    select array(
      select id from {access.sightings()} where species_ids && {species_ids}::bigint[] order by id)
    """))
}

fn load(edit tx: Tx, ids: [Int]) -> List<Sighting> {
  tx.all<Sighting>("select * from {sightings.all()} where id = any({ids})")
}

fn change_each(
  edit tx: Tx,
  turn: Turn,
  batch: [Sighting],
  cause: Cause,
  edit counts: Counts,
  outcome_for: fn(Sighting) -> Identification,
) {
  var ids_by_outcome = Map<Identification, List<Int>>()
  for sighting in batch {
    ids_by_outcome.get_or_insert(outcome_for(sighting), []).push(sighting.id)
  }

  for outcome, ids in ids_by_outcome {
    sightings.identify_as(edit tx, turn, ids, outcome, cause)
    match outcome {
      :firm(_) => counts.firm += ids.size
      :undecided(_) => counts.undecided += ids.size
    }
  }
}

data Original is Row { sighting_id: Int, identified: Identified }

// Returns what these sightings were just before the revision moved them. It leaves out those that
// it never moved, and those that a reviewer has decided or corrected since.
fn moved_from(edit tx: Tx, ids: [Int], revision_id: Int) -> Map<Int, Identification> {
  rows = tx.all<Original>("""
    select original.* from unnest({ids}::bigint[]) as wanted (id)
    join lateral (
      select version, revision_id from {access.history()}
      where sighting_id = wanted.id and (revision_id = {revision_id} or reviewer_id is not null)
      order by version desc limit 1) latest on latest.revision_id is not null
    join lateral (
      select sighting_id, is_firm, species_ids from {access.history()}
      where sighting_id = wanted.id and version = latest.version - 1 limit 1) original on true
    """)
  Map.of(rows, original => (original.sighting_id, original.identified.identification()))
}

// Takes a survey that was logged with old names through the revisions and withdrawals that it
// missed, so that it ends as it would have if it had been logged in time.
pub fn catch_up(edit tx: Tx, turn: Turn, survey_id: Int) {
  var seen = tx.all<Sighting>("select * from {sightings.all()} where survey_id = {survey_id}")

  // There may be hundreds of revisions, so nothing is saved until the last.
  var entries = List<sightings.Reassignment>()
  bring_up_to_date(edit tx, edit seen, (sighting, cause) => {
    entries.push(sightings.Reassignment {
      sighting_id: sighting.id,
      version: sighting.version,
      identified: sighting.identified,
      cause: cause.columns(),
    })
  })

  if not entries.is_empty() { sightings.replay(edit tx, turn, entries) }
}

// Returns what each of these sightings would be now if it had always had the depth that it's given
// with. Each starts again from the species that its diver or a reviewer last chose.
pub fn afresh(edit tx: Tx, take seen: List<Sighting>) -> Map<Int, Identification> {
  if seen.is_empty() { return Map() }

  rows = tx.all<Original>("""
    select chosen.* from unnest({seen.map(one => one.id)}::bigint[]) as wanted (id)
    join lateral (
      select sighting_id, is_firm, species_ids from {access.history()}
      where sighting_id = wanted.id
        and (version = 1 or (reviewer_id is not null and new_depth_m is null))
      order by version desc limit 1) chosen on true
    """)
  choices = Map.of(rows, chosen => (chosen.sighting_id, chosen.identified))
  for edit sighting in seen {
    sighting.identified = choices.get(sighting.id) else panic("every history has a first entry")
  }

  bring_up_to_date(edit tx, edit seen, (_, _) => {})
  Map.of(seen, one => (one.id, one.identified.identification()))
}

// Takes sightings through the revisions and withdrawals that ended their species, in order, and
// saves nothing. A withdrawn revision no longer retires anything, so it moves none of them.
fn bring_up_to_date(edit tx: Tx, edit seen: [Sighting], on_change: fn(Sighting, Cause)) {
  var endings = species.endings(edit tx, seen.flat_map(one => one.identified.species_ids))
  while first_missed(seen, endings) is some(missed) {
    (revision, cause) = if missed.withdrawn_revision_id is some(id) {
      (species.withdrawal(edit tx, id).reversal, Cause.withdrawal(id))
    } else {
      (species.revision(edit tx, missed.id), Cause.revision(missed.id))
    }

    for edit sighting in seen {
      before = sighting.identified.identification()
      outcome = revision.reidentify(before, sighting.place)
      if outcome == before { continue }
      sighting.version += 1
      sighting.identified = Identified.of(outcome)
      on_change(sighting, cause)
    }

    for id, later in species.endings(edit tx, revision.successors.map(new => new.id)) {
      endings[id] = later
    }
  }
}

fn first_missed(seen: [Sighting], endings: Map<Int, Ending>) -> Ending? {
  missed = seen.flat_map(one => one.identified.species_ids.filter_map(id => endings.get(id)))
  missed.min_by(ending => ending.id)
}
