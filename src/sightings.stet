// Sightings as they're stored and shown: what the diver wrote, and what it's taken to be now.
import json { Json }
import sql { Row }
import server/db { Tx }
import ./identify { Identification }
import ./ranges { Depth, Place, Range }
import ./species_by_id { ById, Named }
import ./species_ranges
import ./access { Turn }

pub type Colonies = Int where 1 <= it <= 1_000_000

// An Identification, in the columns that store it.
pub data Identified is Row { is_firm: Bool, species_ids: List<Int> }

pub fn Identified.of(identification: Identification) -> Identified {
  claim result.identification() == identification

  Identified { is_firm: identification is :firm(_), species_ids: identification.possible_species() }
}

pub fn Identified.identification(self) -> Identification {
  if not @is_firm { return :undecided(@species_ids) }
  [id] = @species_ids else panic("a check constraint gives a firm sighting one species")
  :firm(id)
}

pub type Status = firm | undecided
pub Status is Json

pub fn Identified.status(self) -> Status {
  if @is_firm { :firm } else { :undecided }
}

// In each of this file's types, `written_depth_m` is the diver's depth, and `depth_m` is the one
// that the sighting has now, after any correction.
pub data Sighting is Row {
  id: Int,
  survey_id: Int,
  site_id: Int,
  written_name: Text,
  written_depth_m: Depth,
  colonies: Colonies,
  place: Place,
  is_corrected: Bool,
  version: Int,
  identified: Identified,
}

// The table's own depth_m column is the diver's, so take a sighting's depth from here.
pub fn all() -> sql.Rows<Sighting> {
  """
    select sighting.id, survey_id, site_id, written_name, depth_m as written_depth_m,
      sighting.colonies, region_id, coalesce(corrected_depth_m, depth_m) as depth_m,
      corrected_depth_m is not null as is_corrected, version, is_firm, species_ids
    from {access.sightings()}
    join {access.surveys()} on survey.id = sighting.survey_id
    join {access.sites()} on site.id = survey.site_id
    """
}

// ## Writing

pub data New {
  survey_id: Int,
  written_name: Text,
  written_depth_m: Depth,
  colonies: Colonies,
  identified: Identified,
}

pub New is Row { written_depth_m as "depth_m" }

// Adds all of one survey's sightings, and the first entry of each history, which has no cause.
pub fn add(edit tx: Tx, turn: Turn, survey_id: Int, new: [New]) {
  _ = tx.insert_all(access.sightings_to_write(turn), new)
  tx.execute("""
    insert into {access.history_to_write(turn)} (sighting_id, version, is_firm, species_ids)
    select id, version, is_firm, species_ids from {access.sightings()} where survey_id = {survey_id}
    """)
}

// Who decided or corrected a sighting, and why.
pub data Review { reviewer_id: Int, note: Text }

// Why a sighting got a new identification, at the same depth.
pub type Cause = revision(id: Int) | withdrawal(revision_id: Int) | decision(Review)

// A change of a sighting's depth. `outcome` is what the sighting is at the new one.
pub data Correction {
  review: Review,
  old_depth_m: Depth,
  new_depth_m: Depth,
  outcome: Identification,
}

// How an entry of a history stores and shows its Cause or its Correction. Only this file can make
// one, so no other mix of the columns can be written.
pub type CauseColumns {
  pub readonly revision_id: Int? = none,
  pub readonly withdrawn_revision_id: Int? = none,
  pub readonly reviewer_id: Int? = none,
  pub readonly note: Text? = none,
  pub readonly old_depth_m: Depth? = none,
  pub readonly new_depth_m: Depth? = none,
}

pub CauseColumns is Json
pub CauseColumns is Row

pub fn Cause.columns(self) -> CauseColumns {
  match self {
    :revision(id) => CauseColumns { revision_id: id }
    :withdrawal(revision_id) => CauseColumns { withdrawn_revision_id: revision_id }
    :decision(review) => CauseColumns { reviewer_id: review.reviewer_id, note: review.note }
  }
}

pub fn identify_as(
  edit tx: Tx,
  turn: Turn,
  ids: [Int],
  identification: Identification,
  cause: Cause,
) {
  add_entries(edit tx, turn, ids, identification, cause.columns())
}

// Gives a sighting its new depth and the identification that follows from it, in one entry.
pub fn save_correction(edit tx: Tx, turn: Turn, id: Int, correction: Correction) {
  columns = CauseColumns {
    reviewer_id: correction.review.reviewer_id,
    note: correction.review.note,
    old_depth_m: correction.old_depth_m,
    new_depth_m: correction.new_depth_m,
  }

  add_entries(edit tx, turn, [id], correction.outcome, columns)
}

// Adds the same entry to each of these sightings' histories, and leaves each sighting as that says.
// Apart from `replay`, this is the only change that's ever made to a sighting.
fn add_entries(
  edit tx: Tx,
  turn: Turn,
  ids: [Int],
  identification: Identification,
  cause: CauseColumns,
) {
  new = Identified.of(identification)
  tx.must_change("""
    update {access.sightings_to_write(turn)}
    set version = version + 1, is_firm = {new.is_firm}, species_ids = {new.species_ids}::bigint[],
      corrected_depth_m = coalesce({cause.new_depth_m}, corrected_depth_m)
    where id = any({ids})
    """)
  tx.execute("""
    insert into {access.history_to_write(turn)}
      (sighting_id, version, is_firm, species_ids, revision_id, withdrawn_revision_id, reviewer_id, note,
        old_depth_m, new_depth_m)
    select id, version, is_firm, species_ids, {cause.revision_id}, {cause.withdrawn_revision_id},
      {cause.reviewer_id}, {cause.note}, {cause.old_depth_m}, {cause.new_depth_m}
    from {access.sightings()} where id = any({ids})
    """)
}

pub data Reassignment is Row {
  sighting_id: Int,
  version: Int,
  identified: Identified,
  cause: CauseColumns,
}

// Adds these entries to the sightings' histories, and leaves each sighting as its last entry says.
pub fn replay(edit tx: Tx, turn: Turn, entries: [Reassignment]) {
  _ = tx.insert_all(access.history_to_write(turn), entries)
  tx.must_change("""
    update {access.sightings_to_write(turn)}
    set (version, is_firm, species_ids) = (
      select version, is_firm, species_ids from {access.history()}
      where sighting_id = sighting.id order by version desc limit 1)
    where id = any({Set.of(entries.map(entry => entry.sighting_id)).keys()})
    """)
}

// ## Showing

// `fits` says whether its ranges cover the sighting's region and depth.
data Candidate { id: Int, name: Text, fits: Bool }

pub data View {
  id: Int,
  survey_id: Int,
  site_id: Int,
  written_name: Text,
  written_depth_m: Depth,
  depth_m: Depth,
  colonies: Colonies,
  version: Int,
  status: Status,
  species: Named?,
  candidates: List<Candidate>,
}

pub View is Json { writes_null = true }

pub fn views(edit tx: Tx, sightings: [Sighting]) -> List<View> {
  // Their species can have more ranges, the world over, than a request has memory for.
  claim species_ranges.everywhere never called

  ids = sightings.flat_map(sighting => sighting.identified.species_ids)
  known = species_by_id.load(edit tx, ids)
  undecided = sightings.filter(sighting => not sighting.identified.is_firm)
  candidates = undecided.flat_map(sighting => {
    sighting.identified.species_ids.map(id => (id, sighting.place.region_id))
  })

  local_ranges = species_ranges.in_regions(edit tx, candidates)
  sightings.map(sighting => sighting.view(known, local_ranges))
}

fn Sighting.view(self, known: ById, local_ranges: Map<Int, List<Range>>) -> View {
  claim result.id == @id and result.version == @version
  claim result.written_name == @written_name and result.colonies == @colonies
  claim result.written_depth_m == @written_depth_m and result.depth_m == @place.depth_m

  // An undecided sighting is never shown as a species, even if it has only one candidate.
  spec ids = @identified.species_ids
  claim (result.status == :firm) == @identified.is_firm
  claim if @identified.is_firm {
    result.candidates.is_empty()
      and result.species is some(named)
      and ids == [named.id]
      and known.has_name(named.id, named.name)
  } else {
    result.species is none
      and result.candidates.size == ids.size
      and every i, shown in result.candidates {
        shown.id == ids[i] and known.has_name(shown.id, shown.name)
      }
  }

  var view = View {
    id: @id,
    survey_id: @survey_id,
    site_id: @site_id,
    written_name: @written_name,
    written_depth_m: @written_depth_m,
    depth_m: @place.depth_m,
    colonies: @colonies,
    version: @version,
    status: @identified.status(),
    species: none,
    candidates: [],
  }

  match @identified.identification() {
    :firm(id) => view.species = known.named(id)
    :undecided(candidates) => for id in candidates {
      fits = local_ranges.get(id) is some(nearby) and ranges.fits(nearby, @place)
      view.candidates.push(Candidate { id, name: known.named(id).name, fits })
    }
  }

  view
}
