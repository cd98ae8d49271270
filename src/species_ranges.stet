// Stores and loads the species' ranges.
import sql { Row }
import server/db { Tx }
import ./access { Taxonomist, Turn }
import ./ranges { Range }

data RangeRow is Row { species_id: Int, range: Range }

fn by_species(rows: [RangeRow]) -> Map<Int, List<Range>> {
  var found = Map<Int, List<Range>>()
  for each_row in rows {
    found.get_or_insert(each_row.species_id, []).push(each_row.range)
  }

  found
}

// Each pair is a species and a region. A species with no range in its regions is left out.
pub fn in_regions(edit tx: Tx, pairs: [(Int, Int)]) -> Map<Int, List<Range>> {
  wanted = Set.of(pairs).keys()
  by_species(tx.all<RangeRow>("""
    select * from {access.ranges()} where (species_id, region_id) in (
      select * from unnest({wanted.map(pair => pair.0)}::bigint[], {wanted.map(pair => pair.1)}::bigint[]))
    """))
}

pub fn everywhere(edit tx: Tx, species_ids: [Int]) -> Map<Int, List<Range>> {
  by_species(tx.all<RangeRow>("""
    select * from {access.ranges()} where species_id = any({species_ids})
    order by region_id, min_depth_m, max_depth_m
    """))
}

pub fn insert(edit tx: Tx, taxonomist: Taxonomist, turn: Turn, species_id: Int, new: [Range]) {
  rows = new.map(range => RangeRow { species_id, range })
  _ = tx.insert_all(access.ranges_to_write(taxonomist, turn), rows)
}
