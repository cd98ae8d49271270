// The routes that show the species list, and add to it.
import error
import json { Json }
import sql { Row }
import server/db { Page, Tx }
import server/http { Created, SignedIn }
import server/verbs { Verbs }
import ./access { Taxonomist, User }
import ./api { Added, Paging }
import ./names { Name }
import ./ranges { Range }
import ./species_changes { NewSpecies }
import ./species_ranges

pub fn add_routes(edit router: http.Router<User>) {
  router.query("GET /species", list_species)
  router.query("GET /species/:id", show_species)
  router.change("POST /species", add_species)
}

// `introduced_by` and `retired_by` are revisions. A species is current unless it's retired, or was
// withdrawn along with the revision that introduced it.
data Species {
  id: Int,
  name: Text,
  ranges: List<Range>,
  introduced_by: Int?,
  retired_by: Int?,
  withdrawn: Bool,
}

Species is Json { writes_null = true }

data SpeciesRow is Row {
  id: Int,
  name: Text,
  introduced_by: Int?,
  retired_by: Int?,
  withdrawn_by: Int?,
}

fn with_ranges(edit tx: Tx, rows: [SpeciesRow]) -> List<Species> {
  ranges_by_species = species_ranges.everywhere(edit tx, rows.map(species => species.id))
  rows.map(species => Species {
    id: species.id,
    name: species.name,
    ranges: ranges_by_species.get(species.id) else panic("every species has a range"),
    introduced_by: species.introduced_by,
    retired_by: species.retired_by,
    withdrawn: species.withdrawn_by is not none,
  })
}

fn show_species(_: SignedIn<User>, edit tx: Tx, id: Int) -> Species {
  found = error.found(tx.find<SpeciesRow>(access.species(), id))
  with_ranges(edit tx, [found])[0]
}

data Filter is http.Query { name: Name? = none, is_current: Bool? = none }

fn list_species(_: SignedIn<User>, edit tx: Tx, filter: Filter, paging: Paging) -> Page<Species> {
  var rows = access.species()
  if filter.name is some(name) { rows = rows.where("name_key = {names.key(name)}") }
  if filter.is_current is some(is_current) {
    rows = rows.where("(retired_by is null and withdrawn_by is null) = {is_current}")
  }

  page = tx.page<SpeciesRow>(rows, "id", paging.page())
  Page { items: with_ranges(edit tx, page.items), next: page.next }
}

fn add_species(taxonomist: Taxonomist, edit tx: Tx, new: NewSpecies) -> Created<Added> {
  turn = access.take_turn(edit tx, taxonomist.caller.id)

  // Old surveys may still use a retired or withdrawn name, so only a revision can bring it back.
  key = names.key(new.name)
  if tx.one<Int>("select id from {access.species()} where name_key = {key} limit 1") is not none {
    fail error.conflict("a species has or had that name", code: "name_taken")
  }

  Created(Added { id: species_changes.insert(edit tx, taxonomist, turn, new, introduced_by: none) })
}
