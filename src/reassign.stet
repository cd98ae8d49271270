// Applies a revision to stored sightings. identify.stet decides what becomes of each.
import sql
import server/db { Tx }
import server/row
import ./access { Turn }
import ./identify { Identification }
import ./sightings { Sighting }
import ./species

pub data Counts { reassigned: Int = 0, undecided: Int = 0 }

// A common species can have more sightings than a request has memory for.
const batch_size = 2000

// Gives a new identification to each of `among` that may be a species which the revision retired.
pub fn apply(edit tx: Tx, turn: Turn, revision_id: Int, among: sql.Rows<Sighting>) -> Counts {
  revision = species.revision(edit tx, revision_id)
  affected_ids = row.required(tx.one<List<Int>>("""
    select array(select id from {among} where species_ids && {revision.retired}::bigint[] order by id)
    """))

  var counts = Counts {}
  for batch in affected_ids.chunks(batch_size) {
    var ids_by_outcome = Map<Identification, List<Int>>()
    for sighting in tx.all<Sighting>("select * from {sightings.all()} where id = any({batch})") {
      outcome = revision.reidentify(sighting.identified.identification(), sighting.place)
      ids_by_outcome.get_or_insert(outcome, []).push(sighting.id)
    }

    for outcome, ids in ids_by_outcome {
      sightings.identify_as(edit tx, turn, ids, outcome, sightings.Cause { revision_id })
      match outcome {
        :firm(_) => counts.reassigned += ids.size
        :undecided(_) => counts.undecided += ids.size
      }
    }
  }

  counts
}

// Takes a survey that was logged with retired names through the revisions that it missed, in their
// order, so that it ends as it would have if it had been logged in time.
pub fn catch_up(edit tx: Tx, turn: Turn, survey_id: Int) {
  loop {
    missed = tx.one<Int>("""
      select retired_by from {access.species()}
      where retired_by is not null
        and id in (select unnest(species_ids) from {access.sightings()} where survey_id = {survey_id})
      order by retired_by limit 1
      """)
      else return
    _ = apply(edit tx, turn, missed, sightings.all().where("survey_id = {survey_id}"))
  }
}
