// Runs generated histories on the server and on a plain model, and compares them after each action.
// The model is written from the spec and NOTES.md, and calls none of the server's code.
import json { Json }
import keys
import random
import server/scenarios
import ./scenes { admin, with_server }
import ./ranges

with scenarios
with Keys, keys.KeyChecks = scenes.test_keys()

// ## Actions

// The world is small, so that ranges often overlap, touch and miss.
type RegionId = Int where 1 <= it <= 2
type SiteId = Int where 1 <= it <= 3
type Meters = Int where 0 <= it <= 3
type Count = Int where 1 <= it <= 9
type DaysAgo = Int where -1 <= it <= 2

// No site has its region's id, and two share a region.
fn region_of(site: SiteId) -> RegionId {
  if site == 1 { 2 } else { 1 }
}

data Band { region: RegionId, ends: (Meters, Meters) }
data Habitat { band: Band, other: Band? = none }

// Here and below, a u8 picks one of the species or sightings that there are by then.
data Seen { species: u8, depth: Meters, count: Count }
type Slate = List<Seen> where it.size <= 4

// What a revision's last successor is called. Any other has a new name.
type Naming = new | kept | like(u8)

type Action =
  | log(SiteId, DaysAgo, Slate)
  | split(u8, Naming, Habitat, Habitat, Habitat?)
  | lump(u8, Naming, Habitat)
  | redescribe(u8, Naming, Habitat)
  | withdraw(u8)  // Any revision, counting back from the latest.
  | choose_candidate(u8, u8)
  | decide(u8, u8, Bool)  // Any species, and whether to overrule.
  | decide_stale(u8, u8, Bool)
  | correct(u8, Meters, Bool)  // Any sighting, its new depth, and whether the version is stale.
  | next_day

type Actions = List<Action> where it.size <= 12

// ## The model

// Days count from 2027-03-01, when the scene begins. A withdrawal has its revision's id, and goes
// from the successors into the restored species.
data Change { id: Int, day: Int, from: List<Int>, into: List<Int>, is_withdrawal: Bool = false }
data Species { name: Text, habitat: Habitat }

data Entry {
  may_be: List<Int>,
  is_firm: Bool,
  revision_id: Int? = none,
  withdrawn_revision_id: Int? = none,
  reviewer_id: Int? = none,
  old_depth_m: ranges.Meters? = none,
  new_depth_m: ranges.Meters? = none,
}

// Surveys and sightings are numbered from 1, in their order.
data Survey { site: SiteId, day: Int }

// `chosen_at` is how many changes there had been when a diver or a reviewer last chose its species.
data Record {
  survey: Int,
  written: Text,
  written_depth: Meters,
  depth: Meters,
  count: Count,
  history: List<Entry>,
  chosen_at: Int,
}

// `lost_their_names` has the withdrawn species whose names a revision has since given to others.
data Model {
  today: Int = 0,
  species: Map<Int, Species> = Map(),
  lost_their_names: Set<Int> = Set(),
  changes: List<Change> = [],
  surveys: List<Survey> = [],
  records: List<Record> = [],
}

fn date(day: Int) -> Text {
  if day < 0 { "2027-02-{29 + day}" } else { "2027-03-{(1 + day).zero_pad(2)}" }
}

fn pick(ids: [Int], choice: Int) -> Int { ids[choice % ids.size] }

fn Habitat.bands(self) -> List<Band> {
  if @other is some(other) { [@band, other] } else { [@band] }
}

fn Band.low(self) -> Int { min(@ends.0, @ends.1) }
fn Band.high(self) -> Int { max(@ends.0, @ends.1) }
fn Record.now(self) -> Entry { @history[@history.size - 1] }
fn Model.name(self, id: Int) -> Text { @species[id].name }
fn Model.survey_of(self, record: Record) -> Survey { @surveys[record.survey - 1] }

fn Model.origin(self, id: Int) -> Change? {
  @revisions().first_where(change => change.into.has(id))
}

fn Model.revisions(self) -> List<Change> { @changes.filter(change => not change.is_withdrawal) }

fn Model.withdrawal(self, revision_id: Int) -> Change? {
  @changes.first_where(change => change.is_withdrawal and change.id == revision_id)
}

fn Model.standing(self) -> List<Change> {
  @revisions().filter(revision => @withdrawal(revision.id) is none)
}

fn Model.is_withdrawn(self, id: Int) -> Bool {
  @origin(id) is some(revision) and @withdrawal(revision.id) is not none
}

fn Model.retired_by(self, id: Int) -> Int? {
  @standing().first_where(revision => revision.from.has(id))?.id
}

fn Model.current(self) -> List<Int> {
  @species.keys().filter(id => not @is_withdrawn(id) and @retired_by(id) is none)
}

fn Model.fits(self, id: Int, record: Record) -> Bool {
  @species[id].habitat.bands().any(band => {
    band.region == region_of(@survey_of(record).site) and band.low() <= record.depth <= band.high()
  })
}

fn Model.bearers(self, name: Str) -> List<Int> {
  @species.keys().filter(id => @name(id) == name and not @lost_their_names.has(id))
}

// A name keeps its earlier sense up to and including the day after the revision that passes it on,
// and has it again from two days after that revision's withdrawal.
fn Model.meaning(self, name: Str, day: Int) -> Int {
  bearers = @bearers(name)
  in_use = bearers.filter(id => {
    revision = @origin(id) else return true
    day >= revision.day + 2 and not (@withdrawal(revision.id) is some(end) and day > end.day + 1)
  })

  in_use.last() else bearers[0]
}

fn Model.ancestors(self, id: Int) -> List<Int> {
  change = @origin(id) else return []
  change.from + change.from.flat_map(parent => @ancestors(parent))
}

fn Model.after(self, take record: Record, change: Change) -> Record {
  var may_be = record.now().may_be
  if not may_be.any(id => change.from.has(id)) { return record }
  fitting = change.into.filter(id => @fits(id, record))
  may_be.retain(id => not change.from.has(id))
  may_be.extend(if fitting.is_empty() { change.into } else { fitting })
  is_firm = may_be.size == 1 and fitting.size == 1
  may_be.sort()
  record.history.push(change.entry(may_be, is_firm))
  record
}

fn Change.entry(self, may_be: List<Int>, is_firm: Bool) -> Entry {
  if @is_withdrawal { return Entry { may_be, is_firm, withdrawn_revision_id: @id } }
  Entry { may_be, is_firm, revision_id: @id }
}

// The place in its history of the diver's or a reviewer's last choice.
fn Record.choice(self) -> Int {
  @history.find_last_where(entry => entry.reviewer_id is not none and entry.new_depth_m is none)
    else 0
}

// Starts again from the last choice. Of the first `so_far` changes, it goes through those that came
// after that, as if no revision among them had been entered that's also withdrawn among them.
fn Model.without_mistakes(self, record: Record, so_far: Int) -> Record {
  since = @changes[record.chosen_at..so_far]
  var again = Record { ..copy record, history: [record.history[record.choice()]] }
  for change in since {
    if since.count(other => other.id == change.id) == 1 { again = @after(again, change) }
  }

  again
}

// What the change at `index` did to a sighting that had already been logged.
fn Model.in_time(self, take record: Record, index: Int) -> Record {
  change = @changes[index]
  if record.history[record.choice()..].any(entry => entry.new_depth_m is not none) {
    (before, after) = (@never_mistyped(record, index), @never_mistyped(record, index + 1))
    if after != before { record.history.push(after.now()) }
    return record
  }

  was_moved = record.history[record.choice()..].any(entry => entry.revision_id == change.id)
  if not (change.is_withdrawal and was_moved) { return @after(record, change) }
  ending = @without_mistakes(record, index + 1).now()
  record.history.push(change.entry(ending.may_be, ending.is_firm))
  record
}

// What the first `so_far` changes would have done since the last choice, if the sighting had always
// had the depth that it has now.
fn Model.never_mistyped(self, record: Record, so_far: Int) -> Record {
  var again = Record { ..copy record, history: [record.history[record.choice()]] }
  for index in record.chosen_at..so_far { again = @in_time(again, index) }

  again
}

// Returns how many sightings it made firm, and how many it left undecided.
fn Model.enter(edit self, change: Change) -> (Int, Int) {
  @changes.push(change)
  before = @records
  @records = before.map(record => @in_time(record, @changes.size - 1))
  changed = @records.filter(record => not before.has(record)).map(record => record.now())
  (changed.count(entry => entry.is_firm), changed.count(entry => not entry.is_firm))
}

// ## Acting on both

fn Species.body(self) -> Text {
  bands = @habitat.bands().map(band => {
    "\{\"region_id\":{band.region},\"min_depth_m\":{band.low()},\"max_depth_m\":{band.high()}}"
  })

  "\{\"name\":\"{@name}\",\"ranges\":[{bands.join(",")}]}"
}

fn depth_m(depth: Meters) -> ranges.Meters { ranges.Meters.units(depth * 10) }

fn Model.log(edit self, site: SiteId, day: Int, slate: [Seen]) {
  @surveys.push(Survey { site, day })
  var sent = List<scenes.Seen>()
  for seen in slate {
    name = @name(pick(@species.keys(), seen.species))
    meant = @meaning(name, day)
    var record = Record {
      survey: @surveys.size,
      written: " {name.upper_ascii()}",
      written_depth: seen.depth,
      depth: seen.depth,
      count: seen.count,
      history: [Entry { may_be: [meant], is_firm: true }],
      chosen_at: if @origin(meant) is some(revision) and @changes.find(revision) is some(at) {
        at + 1
      } else {
        0
      },
    }

    sent.push(scenes.seen(record.written, depth_m(seen.depth), seen.count))
    late = @without_mistakes(record, @changes.size)
    for index in record.chosen_at..@changes.size { record = @in_time(record, index) }

    // It ends as it would have in time, though its history leaves the mistakes out.
    expect late.now().may_be == record.now().may_be and late.now().is_firm == record.now().is_firm
    @records.push(late)
  }

  expect scenes.log(site, sent, date(day)) == @surveys.size
}

data Revised is Json { id: Int, successor_ids: List<Int>, reassigned: Int, undecided: Int }

fn Model.revise(edit self, kind: Str, from: List<Int>, naming: Naming, habitats: [Habitat]) {
  var successors = List.filled_by(habitats.size, i => Species {
    name: "s{@species.size + i + 1}",
    habitat: habitats[i],
  })

  edit last = successors[habitats.size - 1]
  match naming {
    :new => {}
    :kept => last.name = @name(from[0])
    :like(choice) => last.name = @name(pick(@species.keys(), choice))
  }

  is_taken = @current().any(id => not from.has(id) and @name(id) == last.name)
  body = scenes.revision_body(kind, from, successors.map(successor => successor.body()))
  reply = admin().post("/revisions", body)
  if is_taken {
    expect reply.text_at("code") == "name_taken"
    return
  }

  revised = json.decode<Revised>(reply.body)
  expect revised.successor_ids.size == successors.size
  for i, id in revised.successor_ids {
    earlier = @bearers(successors[i].name)
    if earlier.all(other => @is_withdrawn(other)) { @lost_their_names.extend(earlier) }
    @species[id] = successors[i]
  }

  change = Change { id: revised.id, day: @today, from, into: revised.successor_ids }
  expect @enter(change) == (revised.reassigned, revised.undecided)
}

fn Model.withdraw(edit self, revision: Change) {
  retired_names = revision.from.map(id => @name(id))
  dependents = @standing().filter(later => {
    later.id > revision.id
      and (later.from.any(id => revision.into.has(id))
        or later.into.any(id => retired_names.has(@name(id))))
  })

  reply = scenes.withdraw(revision.id)
  if @withdrawal(revision.id) is not none {
    expect reply.text_at("code") == "already_withdrawn"
  } else if dependents.last() is some(latest) {
    expect reply.text_at("code") == "depended_on"
    expect reply.text_at("error").starts_with("revision {latest.id} ")
  } else {
    change = Change {
      id: revision.id,
      day: @today,
      from: revision.into,
      into: revision.from,
      is_withdrawal: true,
    }

    expect @enter(change) == (reply.int_at("firm"), reply.int_at("undecided"))
  }
}

fn Model.decide(edit self, which: Int, chosen: Int, overrule: Bool, is_stale: Bool = false) {
  index = which % @records.size
  version = @records[index].history.size - if is_stale { 1 } else { 0 }
  refusal: Str? = if is_stale {
    "stale"
  } else if not overrule and not @records[index].now().may_be.has(chosen) {
    "not_a_candidate"
  } else if not @current().has(chosen) {
    "retired_species"
  } else {
    none
  }

  body = scenes.decision(chosen, version, overrule)
  reply = admin().post("/sightings/{index + 1}/decision", body)
  if refusal is some(code) {
    expect reply.text_at("code") == code
    return
  }

  expect reply.status() == 204
  @records[index].history.push(Entry { may_be: [chosen], is_firm: true, reviewer_id: 1 })
  @records[index].chosen_at = @changes.size
}

fn Model.correct(edit self, which: Int, depth: Meters, is_stale: Bool) {
  index = which % @records.size
  was = @records[index]
  version = was.history.size - if is_stale { 1 } else { 0 }
  reply = admin().post("/sightings/{index + 1}/depth", scenes.correction(depth_m(depth), version))
  if is_stale or depth == was.depth {
    expect reply.text_at("code") == if is_stale { "stale" } else { "same_depth" }
    return
  }

  expect reply.status() == 204
  @records[index].depth = depth
  now = @never_mistyped(@records[index], @changes.size).now()
  @records[index].history.push(Entry {
    may_be: now.may_be,
    is_firm: now.is_firm,
    reviewer_id: 1,
    old_depth_m: depth_m(was.depth),
    new_depth_m: depth_m(depth),
  })
}

fn Model.act(edit self, action: Action) {
  (all, current) = (@species.keys(), @current())
  match action {
    :log(site, days_ago, slate) => @log(site, @today - days_ago, slate)
    :split(choice, naming, a, b, c) => {
      habitats: List<Habitat> = if c is some(third) { [a, b, third] } else { [a, b] }
      @revise("split", [pick(current, choice)], naming, habitats)
    }
    :lump(choice, naming, habitat) => if current.size > 1 {
      @revise("lump", [pick(current, choice), pick(current, Int(choice) + 1)], naming, [habitat])
    }
    :redescribe(choice, naming, habitat) => {
      @revise("redescription", [pick(current, choice)], naming, [habitat])
    }
    :withdraw(choice) => {
      latest_first = @revisions().reversed()
      if not latest_first.is_empty() { @withdraw(latest_first[Int(choice) % latest_first.size]) }
    }
    :choose_candidate(which, choice) => {
      candidates = @records[Int(which) % @records.size].now().may_be
      @decide(which, pick(candidates, choice), overrule: false)
    }
    :decide(which, choice, overrule) => @decide(which, pick(all, choice), overrule)
    :decide_stale(which, choice, overrule) => {
      @decide(which, pick(current, choice), overrule, is_stale: true)
    }
    :correct(which, depth, is_stale) => @correct(which, depth, is_stale)
    :next_day => {
      scenarios.move_clock(scenarios.day)
      @today += 1
    }
  }
}

// ## Comparing them

fn read<T: Json + Owned>(path: Str) -> T { json.decode<T>(admin().get(path).body) }

data Named is Json { id: Int, name: Text }
data Candidate is Json { id: Int, name: Text, fits: Bool }

data Shown is Json {
  id: Int,
  survey_id: Int,
  site_id: Int,
  written_name: Text,
  written_depth_m: ranges.Meters,
  depth_m: ranges.Meters,
  colonies: Int,
  version: Int,
  status: Text,
  species: Named?,
  candidates: List<Candidate>,
}

data ShownSurvey is Json { surveyed_on: Text, colonies: Int, sightings: List<Shown> }
data Queue is Json { items: List<Shown> }

fn Entry.status(self) -> Text {
  if @is_firm { "firm" } else { "undecided" }
}

fn Model.named(self, ids: [Int]) -> List<Named> { ids.map(id => Named { id, name: @name(id) }) }

fn Model.shown(self, index: Int) -> Shown {
  record = @records[index]
  now = record.now()
  candidates = now.may_be.map(id => Candidate { id, name: @name(id), fits: @fits(id, record) })
  Shown {
    id: index + 1,
    survey_id: record.survey,
    site_id: @survey_of(record).site,
    written_name: record.written,
    written_depth_m: depth_m(record.written_depth),
    depth_m: depth_m(record.depth),
    colonies: record.count,
    version: record.history.size,
    status: now.status(),
    species: if now.is_firm { @named(now.may_be)[0] } else { none },
    candidates: if now.is_firm { [] } else { candidates },
  }
}

fn Model.compare_sightings(self) {
  shown = List.filled_by(@records.size, index => @shown(index))
  expect read<Queue>("/reviews").items == shown.filter(seen => seen.status == "undecided")
  for index, survey in @surveys {
    sightings = shown.filter(seen => seen.survey_id == index + 1)
    colonies = sightings.sum(seen => seen.colonies)
    expect read<ShownSurvey>("/surveys/{index + 1}")
      == ShownSurvey { surveyed_on: date(survey.day), colonies, sightings }
  }
}

data Line is Json {
  species: Named? = none,
  candidates: List<Named> = [],
  sightings: Int,
  colonies: Int,
  last_seen_on: Text,
}

data SiteList is Json { colonies: Int, firm: List<Line>, undecided: List<Line> }

fn Model.lines(self, records: [Record], is_firm: Bool) -> List<Line> {
  of_kind = records.filter(record => record.now().is_firm == is_firm)
  Set.of(of_kind.map(record => record.now().may_be))
    .keys()
    .sorted()
    .map(may_be => {
      alike = of_kind.filter(record => record.now().may_be == may_be)
      Line {
        species: if is_firm { @named(may_be)[0] } else { none },
        candidates: if is_firm { [] } else { @named(may_be) },
        sightings: alike.size,
        colonies: alike.sum(record => Int(record.count)),
        last_seen_on: date(alike.map(record => @survey_of(record).day).sorted()[alike.size - 1]),
      }
    })
    .sorted_by(line => -line.colonies)
}

fn Model.compare_site_list(self, site: SiteId) {
  here = @records.filter(record => @survey_of(record).site == site)
  expect read<SiteList>("/sites/{site}/species") == SiteList {
    colonies: here.sum(record => Int(record.count)),
    firm: @lines(here, is_firm: true),
    undecided: @lines(here, is_firm: false),
  }
}

data Depths is Json { min_depth_m: ranges.Meters, max_depth_m: ranges.Meters }
data Listed is Json { id: Int, name: Text, depths: List<Depths>, formerly: List<Text> }
data Checklist is Json { species: List<Listed> }

fn Model.listed(self, id: Int, region: RegionId) -> Listed? {
  bands = @species[id].habitat.bands().filter(band => band.region == region)
  if bands.is_empty() { return none }
  depths = bands
    .sorted_by(band => (band.low(), band.high()))
    .map(band => Depths { min_depth_m: depth_m(band.low()), max_depth_m: depth_m(band.high()) })
  former = @ancestors(id).map(ancestor => @name(ancestor)).filter(name => name != @name(id))
  Listed { id, name: @name(id), depths, formerly: Set.of(former).keys().sorted() }
}

fn Model.compare_checklist(self, region: RegionId) {
  var checklist = read<Checklist>("/regions/{region}/checklist")
  for edit listed in checklist.species { listed.formerly.sort() }

  expected = @current().filter_map(id => @listed(id, region))
  expect checklist.species == expected.sorted_by(listed => listed.name[..])
}

data ShownSpecies is Json { id: Int, retired_by: Int?, withdrawn: Bool }
data SpeciesList is Json { items: List<ShownSpecies> }
data ShownRevision is Json { id: Int, retired_ids: List<Int>, successor_ids: List<Int> }
data RevisionList is Json { items: List<ShownRevision> }

fn Model.compare_species(self) {
  expect read<SpeciesList>("/species").items == @species.keys()
    .map(id => ShownSpecies { id, retired_by: @retired_by(id), withdrawn: @is_withdrawn(id) })
  expect read<SpeciesList>("/species?is_current=true").items.map(shown => shown.id) == @current()
  expect read<RevisionList>("/revisions").items == @revisions().map(revision => ShownRevision {
    id: revision.id,
    retired_ids: revision.from.sorted(),
    successor_ids: revision.into,
  })
}

data ShownEntry is Json {
  version: Int,
  status: Text,
  possible_species: List<Named>,
  revision_id: Int?,
  withdrawn_revision_id: Int?,
  reviewer_id: Int?,
  old_depth_m: ranges.Meters?,
  new_depth_m: ranges.Meters?,
}

data History is Json { history: List<ShownEntry> }

fn Model.compare_histories(self) {
  for index, record in @records {
    expected = List.filled_by(record.history.size, i => {
      entry = record.history[i]
      ShownEntry {
        version: i + 1,
        status: entry.status(),
        possible_species: @named(entry.may_be),
        revision_id: entry.revision_id,
        withdrawn_revision_id: entry.withdrawn_revision_id,
        reviewer_id: entry.reviewer_id,
        old_depth_m: entry.old_depth_m,
        new_depth_m: entry.new_depth_m,
      }
    })

    expect read<History>("/sightings/{index + 1}").history == expected
  }
}

// Begins with two species, which are both seen at one site.
fn run_on_both(site: SiteId, depths: [Meters; 2], actions: [Action]) {
  with_server(() => {
    for name in ["North", "South"] { _ = scenes.add_region(name) }

    for id in 1..=3 { _ = scenes.add_site("Site {id}", region_of(id)) }

    var model = Model {}
    for id in 1..=2 {
      model.species[id] = Species { name: "s{id}", habitat: habitat(1, 0, 3) }
      expect admin().post("/species", model.species[id].body()).int_at("id") == id
    }

    model.log(site, -2, [seen(0, depths[0], 1), seen(1, depths[1], 1)])
    for action in actions {
      model.act(action)
      model.compare_sightings()
      for id in 1..=3 { model.compare_site_list(id) }

      for id in 1..=2 { model.compare_checklist(id) }
    }

    // A history only grows, so any mistake in one is still there.
    model.compare_histories()
    model.compare_species()
  })
}

fn habitat(region: RegionId, low: Meters, high: Meters) -> Habitat {
  Habitat { band: Band { region, ends: (low, high) } }
}

fn seen(species: u8, depth: Meters, count: Count) -> Seen { Seen { species, depth, count } }

test "the server agrees with a plain model" (site: SiteId, depths: [Meters; 2], actions: Actions) {
  set_time_limit(5m)
  run_on_both(site, depths, actions)
}

// Drawn histories seldom get this far.
test "the server agrees with the model when a name is kept, retired and brought back" {
  slate: Slate = [seen(0, 0, 2), seen(0, 2, 3), seen(1, 3, 4)]
  late_surveys: List<Action> = List.filled_by(4, i => :log(2, i - 1, slate))
  first_days: List<Action> = [
    :split(0, :kept, habitat(1, 0, 2), habitat(1, 2, 3), none),
    :log(3, -1, slate),
    :decide_stale(0, 1, true),
    :next_day,
    :lump(2, :new, habitat(1, 0, 2)),
    :redescribe(0, :like(4), habitat(1, 0, 3)),
    :decide(1, 2, true),
    :next_day,
    :redescribe(0, :like(0), habitat(2, 0, 3)),
    :choose_candidate(0, 1),
    :next_day,
  ]
  run_on_both(2, [2, 3], first_days + late_surveys)
}

fn draw_habitat(edit rng: random.Rng) -> Habitat {
  habitat(1, Meters(rng.below(4)), Meters(rng.below(4)))
}

// Most withdrawals are of a recent revision, since an older one is usually depended on.
fn draw_action(edit rng: random.Rng) -> Action {
  (a, b) = (u8(rng.below(256)), u8(rng.below(256)))
  naming: Naming = match rng.below(4) {
    0 => :kept
    1 => :like(b)
    else => :new
  }

  match rng.below(12) {
    0 | 1 =>
      :log(2, DaysAgo(rng.below(4) - 1), [seen(a, a % 4, 1), seen(b, b / 64, 2), seen(a, b % 4, 3)])
    2 | 3 => :split(a, naming, draw_habitat(edit rng), draw_habitat(edit rng), none)
    4 | 5 => :lump(a, naming, draw_habitat(edit rng))
    6 | 7 | 8 => :withdraw(a % 4)
    9 => :choose_candidate(a, b)
    10 => :decide(a, b, true)
    else => :next_day
  }
}

// Withdraws all that still stands, which is always possible from the latest back.
fn then_withdraw_all(take actions: List<Action>) -> List<Action> {
  for back in 0..actions.count(action => action is :split(..) | :lump(..)) {
    actions.push(:withdraw(u8(back)))
  }

  actions
}

test "the server agrees with the model on long histories with many withdrawals" {
  set_time_limit(5m)
  var rng = random.new(each(0..12))
  var actions = List<Action>()
  for _ in 0..50 { actions.push(draw_action(edit rng)) }

  run_on_both(2, [1, 2], then_withdraw_all(actions))
}

test "the server agrees with the model on long histories with many corrections" {
  set_time_limit(5m)
  var rng = random.new(each(12..20))
  var actions = List<Action>()
  for _ in 0..35 {
    actions.push(draw_action(edit rng))
    actions.push(:correct(u8(rng.below(256)), Meters(rng.below(4)), rng.below(10) == 0))
  }

  run_on_both(2, [1, 2], then_withdraw_all(actions))
}

// The third species is the first that a revision introduces, so it can be withdrawn. Its name is
// given out again and again, and is logged after each action.
test "the server agrees with the model when one name is given out and withdrawn many times" {
  set_time_limit(5m)
  var rng = random.new(each(20..26))
  var actions: List<Action> = [:redescribe(0, :new, habitat(1, 0, 3))]
  for _ in 0..20 {
    actions.push(match rng.below(5) {
      0 | 1 => :redescribe(u8(rng.below(2)), :like(2), draw_habitat(edit rng))
      2 | 3 => :withdraw(u8(rng.below(3)))
      else => :next_day
    })

    actions.push(:log(2, DaysAgo(rng.below(4) - 1), [seen(2, Meters(rng.below(4)), 1)]))
  }

  run_on_both(2, [1, 2], then_withdraw_all(actions))
}
