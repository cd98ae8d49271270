// The regions that species live in.
import error
import json { Json }
import sql { Row }
import server/db { Tx }
import server/http { Created }
import server/verbs { Verbs }
import ./access { Taxonomist }
import ./names { Name }

pub fn add_routes(edit router: http.Router<Text>) { router.change("POST /regions", add_region) }

data NewRegion is Json { name: Name }
data Added is Json, Row { id: Int }

fn add_region(taxonomist: Taxonomist, edit tx: Tx, new: NewRegion) -> Created<Added> {
  added = tx.execute_one<Added>("""
    insert into {access.regions_to_write(taxonomist)} (name, name_key)
    values ({new.name}, {names.key(new.name)})
    on conflict (name_key) do nothing returning id
    """)
    else fail error.conflict("a region already has that name", code: "name_taken")
  Created(added)
}
