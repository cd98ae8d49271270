// Takes sightings from a species that was chosen for them through the revisions and withdrawals
// that came after. A late survey needs that, and so does a sighting whose depth has been corrected.
import sql { Row }
import server/db { Tx }
import ./access { Turn }
import ./identify { Identification }
import ./sightings { Cause, Identified, Sighting }
import ./successions { Ending }

// Takes a survey that was logged with old names through the revisions and withdrawals that it
// missed, so that it ends as it would have if it had been logged in time.
pub fn late_survey(edit tx: Tx, turn: Turn, survey_id: Int) {
  var seen = tx.all<Sighting>("select * from {sightings.all()} where survey_id = {survey_id}")

  // There may be hundreds of revisions, so nothing is saved until the last.
  var entries = List<sightings.Reassignment>()
  bring_up_to_date(edit tx, edit seen, (sighting, cause) => {
    entries.push(sightings.Reassignment {
      sighting_id: sighting.id,
      version: sighting.version,
      identified: sighting.identified,
      cause: cause.columns(),
    })
  })

  if not entries.is_empty() { sightings.replay(edit tx, turn, entries) }
}

data LastChoice is Row { sighting_id: Int, identified: Identified }

// Returns what each of these sightings would be now if it had always had the depth that it's given
// with. Each starts again from the species that its diver or a reviewer last chose.
pub fn afresh(edit tx: Tx, take seen: List<Sighting>) -> Map<Int, Identification> {
  if seen.is_empty() { return Map() }

  rows = tx.all<LastChoice>("""
    select chosen.* from unnest({seen.map(one => one.id)}::bigint[]) as wanted (id)
    join lateral (
      select sighting_id, is_firm, species_ids from {access.history()}
      where sighting_id = wanted.id
        and (version = 1 or (reviewer_id is not null and new_depth_m is null))
      order by version desc limit 1) chosen on true
    """)
  choices = Map.of(rows, chosen => (chosen.sighting_id, chosen.identified))
  for edit sighting in seen {
    sighting.identified = choices.get(sighting.id) else panic("every history has a first entry")
  }

  bring_up_to_date(edit tx, edit seen, (_, _) => {})
  Map.of(seen, one => (one.id, one.identified.identification()))
}

// Takes sightings through the revisions and withdrawals that ended their species, in order, and
// saves nothing. A withdrawn revision no longer retires anything, so it moves none of them.
fn bring_up_to_date(edit tx: Tx, edit seen: [Sighting], on_change: fn(Sighting, Cause)) {
  var endings = successions.endings(edit tx, seen.flat_map(one => one.identified.species_ids))
  while first_missed(seen, endings) is some(missed) {
    (revision, cause) = if missed.withdrawn_revision_id is some(id) {
      (successions.withdrawal(edit tx, id).reversal, Cause.withdrawal(id))
    } else {
      (successions.revision(edit tx, missed.id), Cause.revision(missed.id))
    }

    for edit sighting in seen {
      before = sighting.identified.identification()
      outcome = revision.reidentify(before, sighting.place)
      if outcome == before { continue }
      sighting.version += 1
      sighting.identified = Identified.of(outcome)
      on_change(sighting, cause)
    }

    for id, later in successions.endings(edit tx, revision.successors.map(new => new.id)) {
      endings[id] = later
    }
  }
}

fn first_missed(seen: [Sighting], endings: Map<Int, Ending>) -> Ending? {
  missed = seen.flat_map(one => one.identified.species_ids.filter_map(id => endings.get(id)))
  missed.min_by(ending => ending.id)
}
