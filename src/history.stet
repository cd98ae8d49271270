// Shows a sighting with every identification that it has had, and why.
import error
import format
import json { Json }
import sql { Row }
import server/db { Tx }
import server/http { SignedIn }
import server/verbs { Verbs }
import ./access { User }
import ./sightings { CauseColumns, Identified, Sighting, Status }
import ./species_by_id { Named }

pub fn add_routes(edit router: http.Router<User>) { router.query("GET /sightings/:id", show) }

data EntryRow is Row { version: Int, made_at: Moment, identified: Identified, cause: CauseColumns }

// The first version, which is the diver's, has an empty cause.
data Entry is Json {
  version: Int,
  made_at: Moment,
  status: Status,
  possible_species: List<Named>,
  cause: format.Flat<CauseColumns>,
}

data WithHistory is Json { sighting: format.Flat<sightings.View>, history: List<Entry> }

fn show(_: SignedIn<User>, edit tx: Tx, id: Int) -> WithHistory {
  sighting = error.found(tx.find<Sighting>(sightings.all(), id))
  rows = tx.all<EntryRow>("""
    select * from {access.history()} where sighting_id = {id} order by version
    """)
  known = species_by_id.load(edit tx, rows.flat_map(entry => entry.identified.species_ids))
  history = rows.map(entry => Entry {
    version: entry.version,
    made_at: entry.made_at,
    status: entry.identified.status(),
    possible_species: entry.identified.species_ids.map(species_id => known.named(species_id)),
    cause: format.Flat(entry.cause),
  })

  WithHistory { sighting: format.Flat(sightings.views(edit tx, [sighting])[0]), history }
}
