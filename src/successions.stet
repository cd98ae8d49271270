// Loads which species a revision or a withdrawal ended, and which it put in their place.
import sql { Row }
import server/db { Tx }
import ./access
import ./identify { Revision, Successor, Withdrawal }
import ./species_ranges

pub fn revision(edit tx: Tx, id: Int) -> Revision {
  retired = tx.all<Int>("select id from {access.species()} where retired_by = {id}")
  introduced =
    tx.all<Int>("select id from {access.species()} where introduced_by = {id} order by id")
  Revision { retired, successors: as_successors(edit tx, introduced) }
}

pub fn withdrawal(edit tx: Tx, revision_id: Int) -> Withdrawal {
  retired = tx.all<Int>("select id from {access.species()} where introduced_by = {revision_id}")
  restored = tx.all<Int>("""
    select id from {access.species()} where id = any(
      (select restored_ids from {access.withdrawals()} where revision_id = {revision_id})::bigint[])
    """)
  Withdrawal { reversal: Revision { retired, successors: as_successors(edit tx, restored) } }
}

fn as_successors(edit tx: Tx, ids: [Int]) -> List<Successor> {
  found = species_ranges.everywhere(edit tx, ids)
  ids.map(id => Successor { id, ranges: found.get(id) else panic("every species has a range") })
}

// The revision that retired a species, or else the withdrawal of the one that introduced it. The
// two kinds are numbered together, so `id` gives their order.
pub data Ending { id: Int, withdrawn_revision_id: Int? = none }

data Lifespan is Row { id: Int, introduced_by: Int?, retired_by: Int?, withdrawn_by: Int? }

fn Lifespan.ending(self) -> Ending? {
  if @withdrawn_by is some(id) { return Ending { id, withdrawn_revision_id: @introduced_by } }
  Ending { id: try @retired_by }
}

// Returns what ended each of these species, and leaves out those that are current.
pub fn endings(edit tx: Tx, ids: [Int]) -> Map<Int, Ending> {
  rows = tx.all<Lifespan>("select * from {access.species()} where id = any({Set.of(ids).keys()})")
  Map.of_pairs(rows.filter_map(species => (species.id, try species.ending())))
}
