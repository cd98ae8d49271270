// Where a species lives: in which regions, and how deep in each.
import json { Json }
import sql { Row }

pub type Meters = Decimal(1)
pub type Depth = Meters where 0 <= it <= 11_000  // No sea is deeper.

// Where a sighting was made.
pub data Place is Row { region_id: Int, depth_m: Depth }

// Both depths are inside the range.
pub data Range { region_id: Int, min_depth_m: Depth, max_depth_m: Depth }
  where min_depth_m <= max_depth_m, "must have a min_depth_m that's no more than its max_depth_m"

pub Range is Json
pub Range is Row

// A species may have several ranges in one region, and the depths between them don't count.
pub fn fits(ranges: [Range], place: Place) -> Bool {
  claim result == any range in ranges {
    range.region_id == place.region_id
      and range.min_depth_m <= place.depth_m
      and place.depth_m <= range.max_depth_m
  }

  ranges.any(range => {
    range.region_id == place.region_id and range.min_depth_m <= place.depth_m <= range.max_depth_m
  })
}
