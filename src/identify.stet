// What a lump, a split or its withdrawal does to one sighting. Species are named by their ids, and
// nothing here sees the diver's own name or count.
must not panic

import ./ranges { Place, Range }

// An undecided sighting has the species that it may be, which are its candidates. They're kept in
// order, since a site's list has one line for each list of them.
pub type Identification = firm(Int) | undecided(List<Int>)

pub fn Identification.possible_species(self) -> List<Int> {
  match self {
    :firm(id) => [id]
    :undecided(candidates) => candidates
  }
}

pub data Successor { id: Int, ranges: List<Range> }

// A lump, a split or a redescription. Each retires some species, and puts new ones in their place.
pub data Revision { retired: List<Int>, successors: List<Successor> }

spec fn lives_at(successor: Successor, place: Place) -> Bool {
  any range in successor.ranges {
    range.region_id == place.region_id and range.min_depth_m <= place.depth_m <= range.max_depth_m
  }
}

pub fn Revision.reidentify(self, before: Identification, place: Place) -> Identification {
  spec was = before.possible_species()
  spec now = result.possible_species()
  spec is_affected = any id in was { @retired.has(id) }
  spec is_all_retired = every id in was { @retired.has(id) }
  spec fitting_count = @successors.count(successor => lives_at(successor, place))

  claim if not is_affected { result == before }

  // It's reassigned just when exactly one successor fits and no other species is still possible,
  // and then to that successor.
  claim if is_affected {
    (result is :firm(_)) == (fitting_count == 1 and is_all_retired)
  }

  claim if is_affected and result is :firm(id) {
    any successor in @successors { successor.id == id and lives_at(successor, place) }
  }

  // Nothing that the coral could really be is ruled out.
  claim every id in was { @retired.has(id) or now.has(id) }
  claim every successor in @successors {
    if is_affected and (lives_at(successor, place) or fitting_count == 0) { now.has(successor.id) }
  }

  // No retired or unrelated species is offered, and nor is a misfit while another successor fits.
  claim every id in now {
    (was.has(id) and not @retired.has(id)) or any successor in @successors {
      successor.id == id and (lives_at(successor, place) or fitting_count == 0)
    }
  }

  claim if is_affected { now.is_sorted() }

  possible = before.possible_species()
  if not possible.any(id => @retired.has(id)) { return before }

  untouched = possible.filter(id => not @retired.has(id))
  fitting = @successors.filter(successor => ranges.fits(successor.ranges, place))
  if untouched.is_empty() and fitting.size == 1 { return :firm(fitting[0].id) }

  // If none fits, the ranges or the sighting are wrong, so they rule nothing out.
  offered = if fitting.is_empty() { @successors } else { fitting }
  :undecided((untouched + offered.map(successor => successor.id)).sorted())
}

// A withdrawal is given as its revision's reversal, which retires the successors, and has the
// restored species in their place.
pub data Withdrawal { reversal: Revision }

// `moved_from` is what the sighting was before the revision, if that moved it to its successors and
// there has been no decision since. Other revisions may have changed its other candidates. This
// isn't for a sighting whose depth has been corrected (see reassign.take_back).
pub fn Withdrawal.reidentify(
  self,
  current: Identification,
  place: Place,
  moved_from: Identification?,
) -> Identification {
  spec was = current.possible_species()
  spec now = result.possible_species()
  spec has_others = any id in was { not @reversal.retired.has(id) }

  claim if moved_from is none { result == @reversal.reidentify(current, place) }
  claim if moved_from is some(original) and not has_others { result == original }
  claim if moved_from is some(original) and has_others {
    result is :undecided(_) and now.is_sorted() and every id: Int {
      now.has(id)
        == ((was.has(id) and not @reversal.retired.has(id))
          or (original.possible_species().has(id) and introduces(@reversal, id)))
    }
  }

  original = moved_from else return @reversal.reidentify(current, place)
  others = current.possible_species().filter(id => not @reversal.retired.has(id))
  if others.is_empty() { return original }

  restored = original.possible_species().filter(id => @reversal.successors.any(it => it.id == id))
  :undecided((others + restored).sorted())
}

spec fn introduces(revision: Revision, id: Int) -> Bool {
  any successor in revision.successors { successor.id == id }
}

spec fn takes_back(withdrawal: Withdrawal, revision: Revision) -> Bool {
  every id: Int {
    withdrawal.reversal.retired.has(id) == introduces(revision, id)
      and introduces(withdrawal.reversal, id) == revision.retired.has(id)
  }
}

spec fn is_alike(a: Identification, b: Identification) -> Bool {
  (a is :firm(_)) == (b is :firm(_))
    and every id: Int { a.possible_species().has(id) == b.possible_species().has(id) }
}

// A sighting that a revision moved is put back as it was, wherever it is and whatever the ranges.
pub proof fn a_withdrawal_leaves_no_mark(
  revision: Revision,
  withdrawal: Withdrawal,
  original: Identification,
  place: Place,
) {
  require takes_back(withdrawal, revision)
  require any id in original.possible_species() { revision.retired.has(id) }
  require every id in original.possible_species() { not introduces(revision, id) }

  spec moved = revision.reidentify(original, place)
  claim is_alike(withdrawal.reidentify(moved, place, original), original)
}

// If an unrelated revision came in between, the sighting ends as that one alone would have left it.
pub proof fn other_revisions_still_count(
  revision: Revision,
  other: Revision,
  withdrawal: Withdrawal,
  original: Identification,
  place: Place,
) {
  require takes_back(withdrawal, revision) and not other.successors.is_empty()
  require any id in original.possible_species() { revision.retired.has(id) }
  require every id in original.possible_species() { not introduces(revision, id) }
  require every id in other.retired {
    not revision.retired.has(id) and not introduces(revision, id)
  }

  require every successor in other.successors { not introduces(revision, successor.id) }

  spec moved = revision.reidentify(original, place)
  spec moved_again = other.reidentify(moved, place)
  spec ended = withdrawal.reidentify(moved_again, place, original)
  spec wanted = other.reidentify(original, place)
  claim is_alike(ended, wanted)

  prove every id: Int {
    if not introduces(revision, id) {
      moved.possible_species().has(id)
        == (original.possible_species().has(id) and not revision.retired.has(id))
    }
  }

  if any id in original.possible_species() { other.retired.has(id) } {
    prove any id in moved.possible_species() { other.retired.has(id) }
    prove wanted is :undecided(_)
    prove any successor in other.successors { moved_again.possible_species().has(successor.id) }
    prove any id in moved_again.possible_species() { not withdrawal.reversal.retired.has(id) }
    prove ended is :undecided(_)
    prove every id in ended.possible_species() { wanted.possible_species().has(id) }
    prove every id in wanted.possible_species() { ended.possible_species().has(id) }
  } else {
    prove moved_again == moved and wanted == original
    a_withdrawal_leaves_no_mark(revision, withdrawal, original, place)
  }
}
