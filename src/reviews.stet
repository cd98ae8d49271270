// Reviewers decide the sightings that a revision couldn't, and correct mistyped depths.
import error
import json { Json }
import sql
import server/db { Page, Tx }
import server/http
import server/verbs { Verbs }
import ./access { Reviewer, User }
import ./api { Explanation, Paging }
import ./catch_up
import ./ranges { Depth, Place }
import ./sightings { Correction, Review, Sighting }
import ./species_changes

pub fn add_routes(edit router: http.Router<User>) {
  router.query("GET /reviews", list_undecided)
  router.change("POST /sightings/:id/decision", decide)
  router.with(
    http.Options { cpu: api.range_matching_cpu },
    slow => slow.change("POST /sightings/:id/depth", correct_depth),
  )
}

data Filter is http.Query { site_id: Int? = none }

fn list_undecided(
  _: Reviewer,
  edit tx: Tx,
  filter: Filter,
  paging: Paging,
) -> Page<sightings.View> {
  var rows = sightings.all().where("not is_firm")
  if filter.site_id is some(site_id) { rows = rows.where("site_id = {site_id}") }
  page = tx.page<Sighting>(rows, "id", paging.page())
  Page { items: sightings.views(edit tx, page.items), next: page.next }
}

fn stale_error() -> error.Error {
  error.conflict("the sighting has changed since that version", code: "stale")
}

// ## Decisions

// `version` is the one that the reviewer looked at. `overrule` lets them choose a species that
// isn't a candidate, or change a firm identification.
data NewDecision is Json {
  species_id: Int,
  version: Int,
  note: Explanation,
  overrule: Bool = false,
}

type DecisionRefusal = stale | not_a_candidate

fn NewDecision.refusal(self, sighting: Sighting) -> DecisionRefusal? {
  claim (result is none)
    == (@version == sighting.version
      and (@overrule or sighting.identified.species_ids.has(@species_id)))
  claim (result == :stale) == (@version != sighting.version)

  if @version != sighting.version { return :stale }
  if @overrule or sighting.identified.species_ids.has(@species_id) { return none }
  :not_a_candidate
}

fn DecisionRefusal.as_error(self) -> error.Error {
  match self {
    :stale => stale_error()
    :not_a_candidate => api.refused(
      "species_id",
      "that species isn't a candidate, so choosing it needs overrule",
      code: "not_a_candidate",
    )
  }
}

fn decide(reviewer: Reviewer, edit tx: Tx, id: Int, decision: NewDecision) {
  // The reviewer's own choice is saved, on that sighting alone, and only if they saw the version
  // that it has during this turn.
  claim before Tx.find(_, _, _) { access.take_turn returned _ }
  claim before sightings.add_entries(_, _, ids, identification, _) {
    ids == [id]
      and identification == :firm(decision.species_id)
      and any Tx.find<Sighting, sql.Rows<Sighting>, Int>(_, _, wanted) returned some(seen) {
        wanted == id
          and seen.version == decision.version
          and (decision.overrule or seen.identified.species_ids.has(decision.species_id))
      }
  }

  turn = access.take_turn(edit tx, reviewer.caller.id)
  sighting = error.found(tx.find<Sighting>(sightings.all(), id))
  if decision.refusal(sighting) is some(refusal) { fail refusal.as_error() }
  species_changes.check_current(edit tx, decision.species_id, "species_id")

  review = Review { reviewer_id: access.account_id(reviewer.caller), note: decision.note }
  sightings.identify_as(edit tx, turn, [id], :firm(decision.species_id), :decision(review))
}

// ## Corrections

data NewCorrection is Json { depth_m: Depth, version: Int, note: Explanation }

type CorrectionRefusal = stale | same_depth

fn NewCorrection.refusal(self, sighting: Sighting) -> CorrectionRefusal? {
  claim (result is none) == (@version == sighting.version and @depth_m != sighting.place.depth_m)
  claim (result == :stale) == (@version != sighting.version)
  claim (result == :same_depth)
    == (@version == sighting.version and @depth_m == sighting.place.depth_m)

  if @version != sighting.version { return :stale }
  if @depth_m == sighting.place.depth_m { return :same_depth }
  none
}

fn CorrectionRefusal.as_error(self) -> error.Error {
  match self {
    :stale => stale_error()
    :same_depth => api.refused("depth_m", "the sighting already has that depth", code: "same_depth")
  }
}

fn correct_depth(reviewer: Reviewer, edit tx: Tx, id: Int, new: NewCorrection) {
  // No other sighting is changed, and this one only if the reviewer saw the version that it has
  // during this turn. The entry says what the depth was and is, and why.
  claim before Tx.find(_, _, _) { access.take_turn returned _ }
  claim before sightings.add_entries(_, _, ids, _, cause) {
    ids == [id]
      and cause.new_depth_m == some(new.depth_m)
      and cause.note == some(new.note)
      and any Tx.find<Sighting, sql.Rows<Sighting>, Int>(_, _, wanted) returned some(seen) {
        wanted == id
          and seen.version == new.version
          and seen.place.depth_m != new.depth_m
          and cause.old_depth_m == some(seen.place.depth_m)
      }
  }

  claim if succeeds { sightings.add_entries.calls.size == 1 }

  // What the wrong depth made of it is never carried over.
  claim before sightings.add_entries(_, _, _, identification, _) {
    any catch_up.afresh(_, judged) returned outcomes {
      judged.size == 1
        and judged[0].place.depth_m == new.depth_m
        and outcomes.get(id) == some(identification)
    }
  }

  turn = access.take_turn(edit tx, reviewer.caller.id)
  sighting = error.found(tx.find<Sighting>(sightings.all(), id))
  if new.refusal(sighting) is some(refusal) { fail refusal.as_error() }

  // Revisions may have judged it by the wrong depth.
  place = Place { ..sighting.place, depth_m: new.depth_m }
  outcomes = catch_up.afresh(edit tx, [Sighting { ..sighting, place }])
  correction = Correction {
    review: Review { reviewer_id: access.account_id(reviewer.caller), note: new.note },
    old_depth_m: sighting.place.depth_m,
    new_depth_m: new.depth_m,
    outcome: outcomes[id],
  }

  sightings.save_correction(edit tx, turn, id, correction)
}
