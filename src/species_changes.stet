// Adds, retires and restores species. A revision never edits one: it retires it, and introduces
// successors. So an id always means the same corals, though a name may pass to a successor.
import error
import json { Json }
import sql { Row }
import server/db { Tx }
import server/row
import ./access { Taxonomist, Turn }
import ./api
import ./names { Name }
import ./ranges { Range }
import ./species_ranges

pub type Ranges = List<Range> where 1 <= it.size <= 1000
pub data NewSpecies is Json { name: Name, ranges: Ranges }

pub fn insert(
  edit tx: Tx,
  taxonomist: Taxonomist,
  turn: Turn,
  new: NewSpecies,
  introduced_by: Int?,
) -> Int {
  wanted = Set.of(new.ranges.map(range => range.region_id)).keys()
  known = tx.one<Int>("select count(*) from {access.regions()} where id = any({wanted})")
  if row.required(known) != wanted.size {
    fail api.refused("ranges", "a range names no known region", code: "unknown_region")
  }

  id = tx.execute_one<Int>("""
    insert into {access.species_to_write(taxonomist, turn)}
      (name, name_key, introduced_by, range_count)
    values ({names.tidy(new.name)}, {names.key(new.name)}, {introduced_by}, {new.ranges.size})
    on conflict do nothing returning id
    """)
    else fail error.conflict("a species already has that name", code: "name_taken")
  species_ranges.insert(edit tx, taxonomist, turn, id, new.ranges)
  id
}

data Standing is Row { id: Int, retired_by: Int?, withdrawn_by: Int? }

// Fails unless the id that the request's `field` gave is a current species.
pub fn check_current(edit tx: Tx, id: Int, field: Str) {
  found = tx.find<Standing>(access.species(), id)
    else fail api.refused(field, "there's no such species", code: "unknown_species")
  if found.retired_by is not none {
    fail error.conflict("a revision has retired that species", code: "retired_species")
  }

  if found.withdrawn_by is not none {
    fail error.conflict("that species was withdrawn with its revision", code: "retired_species")
  }
}

pub fn retire(edit tx: Tx, taxonomist: Taxonomist, turn: Turn, ids: [Int], revision_id: Int) {
  if Set.of(ids).size != ids.size {
    fail api.refused("retired_ids", "a species is listed twice", code: "repeated_species")
  }

  for index, id in ids { check_current(edit tx, id, "retired_ids[{index}]") }

  tx.must_change("""
    update {access.species_to_write(taxonomist, turn)} set retired_by = {revision_id}
    where id = any({ids})
    """)
}

// Withdraws a revision's successors, and makes the species that it retired current again.
pub fn restore(
  edit tx: Tx,
  taxonomist: Taxonomist,
  turn: Turn,
  revision_id: Int,
  withdrawal_id: Int,
) {
  // The successors go first, since one may have a name that's needed again.
  tx.must_change("""
    update {access.species_to_write(taxonomist, turn)} set withdrawn_by = {withdrawal_id}
    where introduced_by = {revision_id}
    """)
  tx.must_change("""
    update {access.species_to_write(taxonomist, turn)} set retired_by = null
    where retired_by = {revision_id}
    """)
}
