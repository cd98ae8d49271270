// The field checklist for a region: the current species that a diver can expect there. It's worked
// out from the species list on each request, so it can't fall behind a revision.
import error
import json { Json }
import sql { Row }
import server/db { Tx }
import server/http { SignedIn }
import server/verbs { Verbs }
import ./access { User }
import ./places { Region }
import ./ranges { Depth }

pub fn add_routes(edit router: http.Router<User>) {
  router.query("GET /regions/:id/checklist", show)
}

data Depths is Json, Row { min_depth_m: Depth, max_depth_m: Depth }

// `formerly` has the other names that its colonies may have gone by.
data Line is Json { id: Int, name: Text, depths: List<Depths>, formerly: List<Text> }
data Checklist is Json { region: Region, species: List<Line> }

data RangeRow is Row { id: Int, name: Text, introduced_by: Int?, depths: Depths }

fn show(_: SignedIn<User>, edit tx: Tx, id: Int) -> Checklist {
  region = error.found(places.find_region(edit tx, id))
  rows = tx.all<RangeRow>("""
    select species.id, name, introduced_by, min_depth_m, max_depth_m
    from {access.species()} join {access.ranges()} on species_range.species_id = species.id
    where region_id = {id} and retired_by is null and withdrawn_by is null
    order by name_key, min_depth_m, max_depth_m
    """)
  lineage = Lineage.load(edit tx)

  var lines = List<Line>()
  for of_species in rows.chunks_by(row => row.id) {
    first = of_species[0]
    lines.push(Line {
      id: first.id,
      name: first.name,
      depths: of_species.map(row => row.depths),
      formerly: lineage.names_before(first.introduced_by).filter(name => name != first.name),
    })
  }

  Checklist { region, species: lines }
}

// For each revision, the names of the species that it retired, and of all of their predecessors.
type Lineage { names_by_revision: Map<Int, Set<Text>> = Map() }

data Retired is Row { name: Text, introduced_by: Int?, retired_by: Int }

fn Lineage.load(edit tx: Tx) -> Lineage {
  all_retired = tx.all<Retired>("""
    select name, introduced_by, retired_by from {access.species()}
    where retired_by is not null order by retired_by, id
    """)
  var lineage = Lineage {}
  for retired in all_retired {
    names = lineage.names_before(retired.introduced_by) + [retired.name]
    lineage.names_by_revision.get_or_insert(retired.retired_by, Set()).extend(names)
  }

  lineage
}

fn Lineage.names_before(self, introduced_by: Int?) -> List<Text> {
  revision_id = introduced_by else return []
  (@names_by_revision.get(revision_id) else panic("every revision retires a species")).keys()
}
