// The species list. A revision never edits a species: it retires it, and introduces successors. So
// an id always means the same corals, though a name may pass to a successor.
import error
import json { Json }
import sql { Row }
import server/db { Page, Tx }
import server/http { Created, SignedIn }
import server/row
import server/verbs { Verbs }
import ./access { Taxonomist, Turn, User }
import ./api { Added, Paging }
import ./names { Name }
import ./ranges { Range }
import ./species_ranges

pub fn add_routes(edit router: http.Router<User>) {
  router.query("GET /species", list_species)
  router.query("GET /species/:id", show_species)
  router.change("POST /species", add_species)
}

// `introduced_by` and `retired_by` are revisions. A species is current unless it's retired, or was
// withdrawn along with the revision that introduced it.
pub data Species {
  id: Int,
  name: Text,
  ranges: List<Range>,
  introduced_by: Int?,
  retired_by: Int?,
  withdrawn: Bool,
}

pub Species is Json { writes_null = true }

data SpeciesRow is Row {
  id: Int,
  name: Text,
  introduced_by: Int?,
  retired_by: Int?,
  withdrawn_by: Int?,
}

fn with_ranges(edit tx: Tx, rows: [SpeciesRow]) -> List<Species> {
  ranges_by_species = species_ranges.everywhere(edit tx, rows.map(species => species.id))
  rows.map(species => Species {
    id: species.id,
    name: species.name,
    ranges: ranges_by_species.get(species.id) else panic("every species has a range"),
    introduced_by: species.introduced_by,
    retired_by: species.retired_by,
    withdrawn: species.withdrawn_by is not none,
  })
}

// The species that some stored rows refer to, without their ranges.
pub type ById { species: Map<Int, SpeciesRow> }
  claim every id, species in @species { species.id == id }

fn ById.at(self, id: Int) -> read SpeciesRow {
  @species.get(id) else panic("a species is never deleted")
}

pub data Named is Json { id: Int, name: Text }

pub spec fn ById.has_name(self, id: Int, name: Text) -> Bool {
  @species.get(id) is some(species) and species.id == id and species.name == name
}

pub fn ById.named(self, id: Int) -> Named {
  claim result.id == id and @has_name(id, result.name)

  Named { id, name: @at(id).name }
}

pub fn find_all(edit tx: Tx, ids: [Int]) -> ById {
  wanted = Set.of(ids).keys()
  rows = tx.all<SpeciesRow>("select * from {access.species()} where id = any({wanted})")
  ById { species: Map.of(rows, species => (species.id, species)) }
}

fn show_species(_: SignedIn<User>, edit tx: Tx, id: Int) -> Species {
  found = error.found(tx.find<SpeciesRow>(access.species(), id))
  with_ranges(edit tx, [found])[0]
}

data Filter is http.Query { name: Name? = none, is_current: Bool? = none }

fn list_species(_: SignedIn<User>, edit tx: Tx, filter: Filter, paging: Paging) -> Page<Species> {
  var rows = access.species()
  if filter.name is some(name) { rows = rows.where("name_key = {names.key(name)}") }
  if filter.is_current is some(is_current) {
    rows = rows.where("(retired_by is null and withdrawn_by is null) = {is_current}")
  }

  page = tx.page<SpeciesRow>(rows, "id", paging.page())
  Page { items: with_ranges(edit tx, page.items), next: page.next }
}

pub type Ranges = List<Range> where 1 <= it.size <= 1000
pub data NewSpecies is Json { name: Name, ranges: Ranges }

fn add_species(taxonomist: Taxonomist, edit tx: Tx, new: NewSpecies) -> Created<Added> {
  turn = access.take_turn(edit tx, taxonomist.caller.id)

  // Old surveys may still use a retired or withdrawn name, so only a revision can bring it back.
  key = names.key(new.name)
  if tx.one<Int>("select id from {access.species()} where name_key = {key} limit 1") is not none {
    fail error.conflict("a species has or had that name", code: "name_taken")
  }

  Created(Added { id: insert(edit tx, taxonomist, turn, new, introduced_by: none) })
}

pub fn insert(
  edit tx: Tx,
  taxonomist: Taxonomist,
  turn: Turn,
  new: NewSpecies,
  introduced_by: Int?,
) -> Int {
  wanted = Set.of(new.ranges.map(range => range.region_id)).keys()
  known = tx.one<Int>("select count(*) from {access.regions()} where id = any({wanted})")
  if row.required(known) != wanted.size {
    fail api.refused("ranges", "a range names no known region", code: "unknown_region")
  }

  id = tx.execute_one<Int>("""
    insert into {access.species_to_write(taxonomist, turn)}
      (name, name_key, introduced_by, range_count)
    values ({names.tidy(new.name)}, {names.key(new.name)}, {introduced_by}, {new.ranges.size})
    on conflict do nothing returning id
    """)
    else fail error.conflict("a species already has that name", code: "name_taken")
  species_ranges.insert(edit tx, taxonomist, turn, id, new.ranges)
  id
}

// Fails unless the id that the request's `field` gave is a current species.
pub fn check_current(edit tx: Tx, id: Int, field: Str) {
  found = tx.find<SpeciesRow>(access.species(), id)
    else fail api.refused(field, "there's no such species", code: "unknown_species")
  if found.retired_by is not none {
    fail error.conflict("a revision has retired that species", code: "retired_species")
  }

  if found.withdrawn_by is not none {
    fail error.conflict("that species was withdrawn with its revision", code: "retired_species")
  }
}

pub fn retire(edit tx: Tx, taxonomist: Taxonomist, turn: Turn, ids: [Int], revision_id: Int) {
  if Set.of(ids).size != ids.size {
    fail api.refused("retired_ids", "a species is listed twice", code: "repeated_species")
  }

  for index, id in ids { check_current(edit tx, id, "retired_ids[{index}]") }

  tx.must_change("""
    update {access.species_to_write(taxonomist, turn)} set retired_by = {revision_id}
    where id = any({ids})
    """)
}

// Withdraws a revision's successors, and makes the species that it retired current again.
pub fn restore(
  edit tx: Tx,
  taxonomist: Taxonomist,
  turn: Turn,
  revision_id: Int,
  withdrawal_id: Int,
) {
  // The successors go first, since one may have a name that's needed again.
  tx.must_change("""
    update {access.species_to_write(taxonomist, turn)} set withdrawn_by = {withdrawal_id}
    where introduced_by = {revision_id}
    """)
  tx.must_change("""
    update {access.species_to_write(taxonomist, turn)} set retired_by = null
    where retired_by = {revision_id}
    """)
}
