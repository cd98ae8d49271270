// Applies a revision to stored sightings. identify.stet decides what becomes of each.
import server/db { Tx }
import server/row
import ./access { Turn }
import ./identify { Identification }
import ./sightings { Identified, Sighting }
import ./species

pub data Counts { reassigned: Int = 0, undecided: Int = 0 }

// A common species can have more sightings than a request has memory for.
const batch_size = 2000

// Gives a new identification to each sighting that may be a species which the revision retired.
pub fn apply(edit tx: Tx, turn: Turn, revision_id: Int) -> Counts {
  revision = species.revision(edit tx, revision_id)
  affected_ids = row.required(tx.one<List<Int>>("""
    select array(
      select id from {access.sightings()} where species_ids && {revision.retired}::bigint[] order by id)
    """))

  var counts = Counts {}
  for batch in affected_ids.chunks(batch_size) {
    var ids_by_outcome = Map<Identification, List<Int>>()
    for sighting in tx.all<Sighting>("select * from {sightings.all()} where id = any({batch})") {
      outcome = revision.reidentify(sighting.identified.identification(), sighting.place)
      ids_by_outcome.get_or_insert(outcome, []).push(sighting.id)
    }

    for outcome, ids in ids_by_outcome {
      sightings.identify_as(edit tx, turn, ids, outcome, sightings.Cause { revision_id })
      match outcome {
        :firm(_) => counts.reassigned += ids.size
        :undecided(_) => counts.undecided += ids.size
      }
    }
  }

  counts
}

// Takes a survey that was logged with retired names through the revisions that it missed, in their
// order, so that it ends as it would have if it had been logged in time.
pub fn catch_up(edit tx: Tx, turn: Turn, survey_id: Int) {
  var seen = tx.all<Sighting>("select * from {sightings.all()} where survey_id = {survey_id}")
  var retired_by = species.retirements(edit tx, seen.flat_map(one => one.identified.species_ids))

  // There may be hundreds of revisions, so nothing is saved until the last.
  var entries = List<sightings.Reassignment>()
  while first_missed(seen, retired_by) is some(revision_id) {
    revision = species.revision(edit tx, revision_id)
    for edit sighting in seen {
      before = sighting.identified.identification()
      outcome = revision.reidentify(before, sighting.place)
      if outcome == before { continue }
      sighting.version += 1
      sighting.identified = Identified.of(outcome)
      entries.push(sightings.Reassignment {
        sighting_id: sighting.id,
        version: sighting.version,
        identified: sighting.identified,
        revision_id,
      })
    }

    for id, later in species.retirements(edit tx, revision.successors.map(new => new.id)) {
      retired_by[id] = later
    }
  }

  if not entries.is_empty() { sightings.replay(edit tx, turn, entries) }
}

fn first_missed(seen: [Sighting], retired_by: Map<Int, Int>) -> Int? {
  seen.flat_map(one => one.identified.species_ids.filter_map(id => retired_by.get(id))).min()
}
