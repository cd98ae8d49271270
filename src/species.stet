// The species list. A revision never edits a species: it retires it, and introduces successors. So
// an id always means the same corals, though a name may pass to a successor.
import error
import json { Json }
import sql { Row }
import server/db { Page, Tx }
import server/http { Created, SignedIn }
import server/row
import server/verbs { Verbs }
import ./access { Taxonomist, Turn, User }
import ./api { Added, Paging }
import ./identify { Revision, Successor, Withdrawal }
import ./names { Name }
import ./ranges { Range }

pub fn add_routes(edit router: http.Router<User>) {
  router.query("GET /species", list_species)
  router.query("GET /species/:id", show_species)
  router.change("POST /species", add_species)
}

// `introduced_by` and `retired_by` are revisions. A species is current unless it's retired, or was
// withdrawn along with the revision that introduced it.
pub data Species {
  id: Int,
  name: Text,
  ranges: List<Range>,
  introduced_by: Int?,
  retired_by: Int?,
  withdrawn: Bool,
}

pub Species is Json { writes_null = true }

data SpeciesRow is Row {
  id: Int,
  name: Text,
  introduced_by: Int?,
  retired_by: Int?,
  withdrawn_by: Int?,
}

data RangeRow is Row { species_id: Int, range: Range }

fn by_species(rows: [RangeRow]) -> Map<Int, List<Range>> {
  var found = Map<Int, List<Range>>()
  for each_row in rows {
    found.get_or_insert(each_row.species_id, []).push(each_row.range)
  }

  found
}

// Each pair is a species and a region. A species with no range in its regions is left out.
pub fn ranges_in(edit tx: Tx, pairs: [(Int, Int)]) -> Map<Int, List<Range>> {
  wanted = Set.of(pairs).keys()
  by_species(tx.all<RangeRow>("""
    select * from {access.ranges()} where (species_id, region_id) in (
      select * from unnest({wanted.map(pair => pair.0)}::bigint[], {wanted.map(pair => pair.1)}::bigint[]))
    """))
}

fn with_ranges(edit tx: Tx, rows: [SpeciesRow]) -> List<Species> {
  ranges_by_species = by_species(tx.all<RangeRow>("""
    select * from {access.ranges()} where species_id = any({rows.map(each_row => each_row.id)})
    order by region_id, min_depth_m, max_depth_m
    """))

  rows.map(species => Species {
    id: species.id,
    name: species.name,
    ranges: ranges_by_species.get(species.id) else panic("every species has a range"),
    introduced_by: species.introduced_by,
    retired_by: species.retired_by,
    withdrawn: species.withdrawn_by is not none,
  })
}

// The species that some stored rows refer to, without their ranges.
pub type ById { species: Map<Int, SpeciesRow> }
  claim every id, species in @species { species.id == id }

fn ById.at(self, id: Int) -> read SpeciesRow {
  @species.get(id) else panic("a species is never deleted")
}

pub data Named is Json { id: Int, name: Text }

pub spec fn ById.has_name(self, id: Int, name: Text) -> Bool {
  @species.get(id) is some(species) and species.id == id and species.name == name
}

pub fn ById.named(self, id: Int) -> Named {
  claim result.id == id and @has_name(id, result.name)

  Named { id, name: @at(id).name }
}

pub fn find_all(edit tx: Tx, ids: [Int]) -> ById {
  wanted = Set.of(ids).keys()
  rows = tx.all<SpeciesRow>("select * from {access.species()} where id = any({wanted})")
  ById { species: Map.of(rows, species => (species.id, species)) }
}

pub fn revision(edit tx: Tx, id: Int) -> Revision {
  retired = tx.all<Int>("select id from {access.species()} where retired_by = {id}")
  rows =
    tx.all<SpeciesRow>("select * from {access.species()} where introduced_by = {id} order by id")
  Revision { retired, successors: as_successors(edit tx, rows) }
}

pub fn withdrawal(edit tx: Tx, revision_id: Int) -> Withdrawal {
  retired = tx.all<Int>("select id from {access.species()} where introduced_by = {revision_id}")
  rows = tx.all<SpeciesRow>("""
    select * from {access.species()} where id = any(
      (select restored_ids from {access.withdrawals()} where revision_id = {revision_id})::bigint[])
    """)
  Withdrawal { reversal: Revision { retired, successors: as_successors(edit tx, rows) } }
}

fn as_successors(edit tx: Tx, rows: [SpeciesRow]) -> List<Successor> {
  with_ranges(edit tx, rows).map(new => Successor { id: new.id, ranges: new.ranges })
}

// The revision that retired a species, or else the withdrawal of the one that introduced it. The
// two kinds are numbered together, so `id` gives their order.
pub data Ending { id: Int, withdrawn_revision_id: Int? = none }

fn SpeciesRow.ending(self) -> Ending? {
  if @withdrawn_by is some(id) { return Ending { id, withdrawn_revision_id: @introduced_by } }
  Ending { id: try @retired_by }
}

// Returns what ended each of these species, and leaves out those that are current.
pub fn endings(edit tx: Tx, ids: [Int]) -> Map<Int, Ending> {
  known = find_all(edit tx, ids)
  Map.of_pairs(known.species.filter_map((id, species) => (id, try species.ending())))
}

fn show_species(_: SignedIn<User>, edit tx: Tx, id: Int) -> Species {
  found = error.found(tx.find<SpeciesRow>(access.species(), id))
  with_ranges(edit tx, [found])[0]
}

data Filter is http.Query { name: Name? = none, is_current: Bool? = none }

fn list_species(_: SignedIn<User>, edit tx: Tx, filter: Filter, paging: Paging) -> Page<Species> {
  var rows = access.species()
  if filter.name is some(name) { rows = rows.where("name_key = {names.key(name)}") }
  if filter.is_current is some(is_current) {
    rows = rows.where("(retired_by is null and withdrawn_by is null) = {is_current}")
  }

  page = tx.page<SpeciesRow>(rows, "id", paging.page())
  Page { items: with_ranges(edit tx, page.items), next: page.next }
}

pub type Ranges = List<Range> where 1 <= it.size <= 1000
pub data NewSpecies is Json { name: Name, ranges: Ranges }

fn add_species(taxonomist: Taxonomist, edit tx: Tx, new: NewSpecies) -> Created<Added> {
  turn = access.take_turn(edit tx, taxonomist.caller.id)

  // Old surveys may still use a retired or withdrawn name, so only a revision can bring it back.
  key = names.key(new.name)
  if tx.one<Int>("select id from {access.species()} where name_key = {key} limit 1") is not none {
    fail error.conflict("a species has or had that name", code: "name_taken")
  }

  Created(Added { id: insert(edit tx, taxonomist, turn, new, introduced_by: none) })
}

pub fn insert(
  edit tx: Tx,
  taxonomist: Taxonomist,
  turn: Turn,
  new: NewSpecies,
  introduced_by: Int?,
) -> Int {
  wanted = Set.of(new.ranges.map(range => range.region_id)).keys()
  known = tx.one<Int>("select count(*) from {access.regions()} where id = any({wanted})")
  if row.required(known) != wanted.size {
    fail api.refused("ranges", "a range names no known region", code: "unknown_region")
  }

  id = tx.execute_one<Int>("""
    insert into {access.species_to_write(taxonomist, turn)}
      (name, name_key, introduced_by, range_count)
    values ({names.tidy(new.name)}, {names.key(new.name)}, {introduced_by}, {new.ranges.size})
    on conflict do nothing returning id
    """)
    else fail error.conflict("a species already has that name", code: "name_taken")
  rows = new.ranges.map(range => RangeRow { species_id: id, range })
  _ = tx.insert_all(access.ranges_to_write(taxonomist, turn), rows)
  id
}

// Fails unless the id that the request's `field` gave is a current species.
pub fn check_current(edit tx: Tx, id: Int, field: Str) {
  found = tx.find<SpeciesRow>(access.species(), id)
    else fail api.refused(field, "there's no such species", code: "unknown_species")
  if found.retired_by is not none {
    fail error.conflict("a revision has retired that species", code: "retired_species")
  }

  if found.withdrawn_by is not none {
    fail error.conflict("that species was withdrawn with its revision", code: "retired_species")
  }
}

pub fn retire(edit tx: Tx, taxonomist: Taxonomist, turn: Turn, ids: [Int], revision_id: Int) {
  if Set.of(ids).size != ids.size {
    fail api.refused("retired_ids", "a species is listed twice", code: "repeated_species")
  }

  for index, id in ids { check_current(edit tx, id, "retired_ids[{index}]") }

  tx.must_change("""
    update {access.species_to_write(taxonomist, turn)} set retired_by = {revision_id}
    where id = any({ids})
    """)
}

// Withdraws a revision's successors, and makes the species that it retired current again.
pub fn restore(
  edit tx: Tx,
  taxonomist: Taxonomist,
  turn: Turn,
  revision_id: Int,
  withdrawal_id: Int,
) {
  // The successors go first, since one may have a name that's needed again.
  tx.must_change("""
    update {access.species_to_write(taxonomist, turn)} set withdrawn_by = {withdrawal_id}
    where introduced_by = {revision_id}
    """)
  tx.must_change("""
    update {access.species_to_write(taxonomist, turn)} set retired_by = null
    where retired_by = {revision_id}
    """)
}
