// Finds the names to show for the species' ids in some stored rows.
import json { Json }
import sql { Row }
import server/db { Tx }
import ./access

pub data Named is Json, Row { id: Int, name: Text }

pub type ById { species: Map<Int, Named> }
  claim every id, species in @species { species.id == id }

pub spec fn ById.has_name(self, id: Int, name: Text) -> Bool {
  @species.get(id) is some(species) and species.id == id and species.name == name
}

pub fn ById.named(self, id: Int) -> Named {
  claim result.id == id and @has_name(id, result.name)

  @species.get(id) else panic("a species is never deleted")
}

pub fn load(edit tx: Tx, ids: [Int]) -> ById {
  wanted = Set.of(ids).keys()
  rows = tx.all<Named>("select id, name from {access.species()} where id = any({wanted})")
  ById { species: Map.of(rows, species => (species.id, species)) }
}
