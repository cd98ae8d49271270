// What a lump, a split or its withdrawal does to one sighting. Species are named by their ids, and
// nothing here sees the diver's own name or count.
must not panic

import ./ranges { Place, Range }

// An undecided sighting has the species that it may be, which are its candidates. They're kept in
// order, since a site's list has one line for each list of them.
pub type Identification = firm(Int) | undecided(List<Int>)

pub fn Identification.possible_species(self) -> List<Int> {
  match self {
    :firm(id) => [id]
    :undecided(candidates) => candidates
  }
}

pub data Successor { id: Int, ranges: List<Range> }

// A lump, a split or a redescription. Each retires some species, and puts new ones in their place.
pub data Revision { retired: List<Int>, successors: List<Successor> }

spec fn lives_at(successor: Successor, place: Place) -> Bool {
  any range in successor.ranges {
    range.region_id == place.region_id and range.min_depth_m <= place.depth_m <= range.max_depth_m
  }
}

pub fn Revision.reidentify(self, before: Identification, place: Place) -> Identification {
  spec was = before.possible_species()
  spec now = result.possible_species()
  spec is_affected = any id in was { @retired.has(id) }
  spec is_all_retired = every id in was { @retired.has(id) }
  spec fitting_count = @successors.count(successor => lives_at(successor, place))

  claim if not is_affected { result == before }

  // It's reassigned just when exactly one successor fits and no other species is still possible,
  // and then to that successor.
  claim if is_affected {
    (result is :firm(_)) == (fitting_count == 1 and is_all_retired)
  }

  claim if is_affected and result is :firm(id) {
    any successor in @successors { successor.id == id and lives_at(successor, place) }
  }

  // Nothing that the coral could really be is ruled out.
  claim every id in was { @retired.has(id) or now.has(id) }
  claim every successor in @successors {
    if is_affected and (lives_at(successor, place) or fitting_count == 0) { now.has(successor.id) }
  }

  // No retired or unrelated species is offered, and nor is a misfit while another successor fits.
  claim every id in now {
    (was.has(id) and not @retired.has(id)) or any successor in @successors {
      successor.id == id and (lives_at(successor, place) or fitting_count == 0)
    }
  }

  claim if is_affected { now.is_sorted() }

  possible = before.possible_species()
  if not possible.any(id => @retired.has(id)) { return before }

  untouched = possible.filter(id => not @retired.has(id))
  fitting = @successors.filter(successor => ranges.fits(successor.ranges, place))
  if untouched.is_empty() and fitting.size == 1 { return :firm(fitting[0].id) }

  // If none fits, the ranges or the sighting are wrong, so they rule nothing out.
  offered = if fitting.is_empty() { @successors } else { fitting }
  :undecided((untouched + offered.map(successor => successor.id)).sorted())
}

// A withdrawal is given as its revision's reversal, which retires the successors, and has the
// restored species in their place.
pub data Withdrawal { reversal: Revision }

// `moved_from` is what the sighting was before the revision, if that moved it to its successors and
// there has been no decision since. Other revisions may have changed its other candidates.
pub fn Withdrawal.reidentify(
  self,
  current: Identification,
  place: Place,
  moved_from: Identification?,
) -> Identification {
  claim if moved_from is none { result == @reversal.reidentify(current, place) }

  original = moved_from else return @reversal.reidentify(current, place)
  others = current.possible_species().filter(id => not @reversal.retired.has(id))
  if others.is_empty() { return original }

  restored = original.possible_species().filter(id => @reversal.successors.any(it => it.id == id))
  :undecided((others + restored).sorted())
}
