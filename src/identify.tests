import ./ranges { Depth }

const north = 1
const south = 2

fn range(region_id: Int, min_depth_m: Depth, max_depth_m: Depth) -> Range {
  Range { region_id, min_depth_m, max_depth_m }
}

fn at(region_id: Int, depth_m: Depth) -> Place { Place { region_id, depth_m } }

fn split() -> Revision {
  Revision {
    retired: [1],
    successors: [
      Successor { id: 11, ranges: [range(north, 0, 10)] },
      Successor { id: 12, ranges: [range(north, 10, 30)] },
      Successor { id: 13, ranges: [range(south, 0, 5), range(south, 3, 8), range(south, 20, 25)] },
    ],
  }
}

fn lump() -> Revision {
  Revision { retired: [11, 12], successors: [Successor { id: 21, ranges: [range(north, 0, 30)] }] }
}

test "a split reassigns a sighting that one successor fits" {
  expect split().reidentify(:firm(1), at(north, 0)) == :firm(11)
  expect split().reidentify(:firm(1), at(north, 9.9)) == :firm(11)
  expect split().reidentify(:firm(1), at(north, 10.1)) == :firm(12)
  expect split().reidentify(:firm(1), at(north, 30)) == :firm(12)
}

test "two ranges of one successor are one possibility" {
  expect split().reidentify(:firm(1), at(south, 4)) == :firm(13)
}

test "a depth where two ranges meet fits both" {
  expect split().reidentify(:firm(1), at(north, 10)) == :undecided([11, 12])
}

test "if no successor fits, all are candidates" {
  place = each(at(north, 30.1), at(south, 12), at(3, 5))
  expect split().reidentify(:firm(1), place) == :undecided([11, 12, 13])
}

test "a lump's one successor has to fit too" {
  expect lump().reidentify(:firm(11), at(north, 5)) == :firm(21)
  expect lump().reidentify(:firm(11), at(south, 5)) == :undecided([21])
}

test "a lump settles an undecided sighting only if it covers every candidate" {
  expect lump().reidentify(:undecided([11, 12]), at(north, 10)) == :firm(21)
  expect lump().reidentify(:undecided([11, 12, 13]), at(north, 10)) == :undecided([13, 21])
}

test "other species are left alone" {
  expect split().reidentify(:firm(2), at(north, 5)) == :firm(2)
  expect split().reidentify(:undecided([2]), at(north, 5)) == :undecided([2])
}

// Takes back the lump, whose species lived as the split left them.
fn unlump() -> Withdrawal {
  Withdrawal { reversal: Revision { retired: [21], successors: split().successors[..2] } }
}

test "a withdrawal puts back a sighting that its revision moved, whatever the ranges say" {
  original: Identification = each(:firm(11), :undecided([12]), :undecided([11, 12, 13]))
  place = each(at(north, 5), at(north, 10), at(north, 20), at(south, 5))
  expect unlump().reidentify(lump().reidentify(original, place), place, original) == original
}

test "a withdrawal keeps what other revisions made of the other candidates" {
  expect unlump().reidentify(:undecided([21, 31]), at(north, 5), :undecided([12, 13]))
    == :undecided([12, 31])
}

test "a sighting that was chosen as a successor goes by the restored species' ranges" {
  expect unlump().reidentify(:firm(21), at(north, 5), none) == :firm(11)
  expect unlump().reidentify(:firm(21), at(north, 10), none) == :undecided([11, 12])
  expect unlump().reidentify(:firm(21), at(south, 5), none) == :undecided([11, 12])
  expect unlump().reidentify(:undecided([13, 21]), at(north, 5), none) == :undecided([11, 13])
}
