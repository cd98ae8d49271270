// Runs generated histories on the server and on a plain model, and compares them after each action.
// The model is written from the spec and NOTES.md, and calls none of the server's code.
import json { Json }
import keys
import server/scenarios
import ./scenes { admin, with_server }
import ./ranges

with scenarios
with Keys, keys.KeyChecks = scenes.test_keys()

// ## Actions

// The world is small, so that ranges often overlap, touch and miss.
type RegionId = Int where 1 <= it <= 2
type SiteId = Int where 1 <= it <= 3
type Meters = Int where 0 <= it <= 3
type Count = Int where 1 <= it <= 9
type DaysAgo = Int where -1 <= it <= 2

// No site has its region's id, and two share a region.
fn region_of(site: SiteId) -> RegionId {
  if site == 1 { 2 } else { 1 }
}

data Band { region: RegionId, ends: (Meters, Meters) }
data Habitat { band: Band, other: Band? = none }

// Here and below, a u8 picks one of the species or sightings that there are by then.
data Seen { species: u8, depth: Meters, count: Count }
type Slate = List<Seen> where it.size <= 4

// What a revision's last successor is called. Any other has a new name.
type Naming = new | kept | like(u8)

type Action =
  | log(SiteId, DaysAgo, Slate)
  | split(u8, Naming, Habitat, Habitat, Habitat?)
  | lump(u8, Naming, Habitat)
  | redescribe(u8, Naming, Habitat)
  | choose_candidate(u8, u8)
  | decide(u8, u8, Bool)  // Any species, and whether to overrule.
  | decide_stale(u8, u8, Bool)
  | next_day

type Actions = List<Action> where it.size <= 12

// ## The model

// Days count from 2027-03-01, when the scene begins.
data Change { id: Int, day: Int, from: List<Int>, into: List<Int> }
data Species { name: Text, habitat: Habitat }
data Entry { may_be: List<Int>, is_firm: Bool, revision_id: Int? = none, reviewer_id: Int? = none }

// Surveys and sightings are numbered from 1, in their order.
data Survey { site: SiteId, day: Int }
data Record { survey: Int, written: Text, depth: Meters, count: Count, history: List<Entry> }

data Model {
  today: Int = 0,
  species: Map<Int, Species> = Map(),
  changes: List<Change> = [],
  surveys: List<Survey> = [],
  records: List<Record> = [],
}

fn date(day: Int) -> Text {
  if day < 0 { "2027-02-{29 + day}" } else { "2027-03-{(1 + day).zero_pad(2)}" }
}

fn pick(ids: [Int], choice: Int) -> Int { ids[choice % ids.size] }

fn Habitat.bands(self) -> List<Band> {
  if @other is some(other) { [@band, other] } else { [@band] }
}

fn Band.low(self) -> Int { min(@ends.0, @ends.1) }
fn Band.high(self) -> Int { max(@ends.0, @ends.1) }
fn Record.now(self) -> Entry { @history[@history.size - 1] }
fn Model.name(self, id: Int) -> Text { @species[id].name }
fn Model.survey_of(self, record: Record) -> Survey { @surveys[record.survey - 1] }
fn Model.origin(self, id: Int) -> Change? { @changes.first_where(change => change.into.has(id)) }

fn Model.current(self) -> List<Int> {
  @species.keys().filter(id => not @changes.any(change => change.from.has(id)))
}

fn Model.fits(self, id: Int, record: Record) -> Bool {
  @species[id].habitat.bands().any(band => {
    band.region == region_of(@survey_of(record).site) and band.low() <= record.depth <= band.high()
  })
}

// A name keeps its earlier sense up to and including the day after the revision that passes it on.
fn Model.meaning(self, name: Str, day: Int) -> Int {
  bearers = @species.keys().filter(id => @name(id) == name)
  older = bearers.filter(id => not (@origin(id) is some(change) and day <= change.day + 1))
  older.last() else bearers[0]
}

fn Model.ancestors(self, id: Int) -> List<Int> {
  change = @origin(id) else return []
  change.from + change.from.flat_map(parent => @ancestors(parent))
}

fn Model.after(self, take record: Record, change: Change) -> Record {
  var may_be = record.now().may_be
  if not may_be.any(id => change.from.has(id)) { return record }
  fitting = change.into.filter(id => @fits(id, record))
  may_be.retain(id => not change.from.has(id))
  may_be.extend(if fitting.is_empty() { change.into } else { fitting })
  is_firm = may_be.size == 1 and fitting.size == 1
  record.history.push(Entry { may_be, is_firm, revision_id: change.id })
  record
}

// ## Acting on both

fn Species.body(self) -> Text {
  bands = @habitat.bands().map(band => {
    "\{\"region_id\":{band.region},\"min_depth_m\":{band.low()},\"max_depth_m\":{band.high()}}"
  })

  "\{\"name\":\"{@name}\",\"ranges\":[{bands.join(",")}]}"
}

fn depth_m(depth: Meters) -> ranges.Meters { ranges.Meters.units(depth * 10) }

fn Model.log(edit self, site: SiteId, day: Int, slate: [Seen]) {
  @surveys.push(Survey { site, day })
  var sent = List<scenes.Seen>()
  for seen in slate {
    name = @name(pick(@species.keys(), seen.species))
    var record = Record {
      survey: @surveys.size,
      written: " {name.upper_ascii()}",
      depth: seen.depth,
      count: seen.count,
      history: [Entry { may_be: [@meaning(name, day)], is_firm: true }],
    }

    sent.push(scenes.seen(record.written, depth_m(seen.depth), seen.count))
    for change in @changes { record = @after(record, change) }

    @records.push(record)
  }

  expect scenes.log(site, sent, date(day)) == @surveys.size
}

data Revised is Json { id: Int, successor_ids: List<Int>, reassigned: Int, undecided: Int }

fn Model.revise(edit self, kind: Str, from: List<Int>, naming: Naming, habitats: [Habitat]) {
  var successors = List.filled_by(habitats.size, i => Species {
    name: "s{@species.size + i + 1}",
    habitat: habitats[i],
  })

  edit last = successors[habitats.size - 1]
  match naming {
    :new => {}
    :kept => last.name = @name(from[0])
    :like(choice) => last.name = @name(pick(@species.keys(), choice))
  }

  is_taken = @current().any(id => not from.has(id) and @name(id) == last.name)
  body = scenes.revision_body(kind, from, successors.map(successor => successor.body()))
  reply = admin().post("/revisions", body)
  if is_taken {
    expect reply.text_at("code") == "name_taken"
    return
  }

  revised = json.decode<Revised>(reply.body)
  expect revised.successor_ids.size == successors.size
  for i, id in revised.successor_ids { @species[id] = successors[i] }

  change = Change { id: revised.id, day: @today, from, into: revised.successor_ids }
  @records = @records.map(record => @after(record, change))
  @changes.push(change)
  changed = @records.map(record => record.now()).filter(entry => entry.revision_id == change.id)
  expect revised.reassigned == changed.count(entry => entry.is_firm)
  expect revised.undecided == changed.count(entry => not entry.is_firm)
}

fn Model.decide(edit self, which: Int, chosen: Int, overrule: Bool, is_stale: Bool = false) {
  index = which % @records.size
  version = @records[index].history.size - if is_stale { 1 } else { 0 }
  refusal: Str? = if is_stale {
    "stale"
  } else if not overrule and not @records[index].now().may_be.has(chosen) {
    "not_a_candidate"
  } else if not @current().has(chosen) {
    "retired_species"
  } else {
    none
  }

  body = scenes.decision(chosen, version, overrule)
  reply = admin().post("/sightings/{index + 1}/decision", body)
  if refusal is some(code) {
    expect reply.text_at("code") == code
    return
  }

  expect reply.status() == 204
  @records[index].history.push(Entry { may_be: [chosen], is_firm: true, reviewer_id: 1 })
}

fn Model.act(edit self, action: Action) {
  (all, current) = (@species.keys(), @current())
  match action {
    :log(site, days_ago, slate) => @log(site, @today - days_ago, slate)
    :split(choice, naming, a, b, c) => {
      habitats: List<Habitat> = if c is some(third) { [a, b, third] } else { [a, b] }
      @revise("split", [pick(current, choice)], naming, habitats)
    }
    :lump(choice, naming, habitat) => if current.size > 1 {
      @revise("lump", [pick(current, choice), pick(current, Int(choice) + 1)], naming, [habitat])
    }
    :redescribe(choice, naming, habitat) => {
      @revise("redescription", [pick(current, choice)], naming, [habitat])
    }
    :choose_candidate(which, choice) => {
      candidates = @records[Int(which) % @records.size].now().may_be
      @decide(which, pick(candidates, choice), overrule: false)
    }
    :decide(which, choice, overrule) => @decide(which, pick(all, choice), overrule)
    :decide_stale(which, choice, overrule) => {
      @decide(which, pick(current, choice), overrule, is_stale: true)
    }
    :next_day => {
      scenarios.move_clock(scenarios.day)
      @today += 1
    }
  }
}

// ## Comparing them

fn read<T: Json + Owned>(path: Str) -> T { json.decode<T>(admin().get(path).body) }

data Named is Json { id: Int, name: Text }
data Candidate is Json { id: Int, name: Text, fits: Bool }

data Shown is Json {
  id: Int,
  survey_id: Int,
  site_id: Int,
  written_name: Text,
  depth_m: ranges.Meters,
  colonies: Int,
  version: Int,
  status: Text,
  species: Named?,
  candidates: List<Candidate>,
}

data ShownSurvey is Json { surveyed_on: Text, colonies: Int, sightings: List<Shown> }
data Queue is Json { items: List<Shown> }

fn Entry.status(self) -> Text {
  if @is_firm { "firm" } else { "undecided" }
}

fn Model.named(self, ids: [Int]) -> List<Named> { ids.map(id => Named { id, name: @name(id) }) }

fn Model.shown(self, index: Int) -> Shown {
  record = @records[index]
  now = record.now()
  candidates = now.may_be.map(id => Candidate { id, name: @name(id), fits: @fits(id, record) })
  Shown {
    id: index + 1,
    survey_id: record.survey,
    site_id: @survey_of(record).site,
    written_name: record.written,
    depth_m: depth_m(record.depth),
    colonies: record.count,
    version: record.history.size,
    status: now.status(),
    species: if now.is_firm { @named(now.may_be)[0] } else { none },
    candidates: if now.is_firm { [] } else { candidates },
  }
}

fn Model.compare_sightings(self) {
  shown = List.filled_by(@records.size, index => @shown(index))
  expect read<Queue>("/reviews").items == shown.filter(seen => seen.status == "undecided")
  for index, survey in @surveys {
    sightings = shown.filter(seen => seen.survey_id == index + 1)
    colonies = sightings.sum(seen => seen.colonies)
    expect read<ShownSurvey>("/surveys/{index + 1}")
      == ShownSurvey { surveyed_on: date(survey.day), colonies, sightings }
  }
}

data Line is Json {
  species: Named? = none,
  candidates: List<Named> = [],
  sightings: Int,
  colonies: Int,
  last_seen_on: Text,
}

data SiteList is Json { colonies: Int, firm: List<Line>, undecided: List<Line> }

fn Model.lines(self, records: [Record], is_firm: Bool) -> List<Line> {
  of_kind = records.filter(record => record.now().is_firm == is_firm)
  Set.of(of_kind.map(record => record.now().may_be))
    .keys()
    .sorted()
    .map(may_be => {
      alike = of_kind.filter(record => record.now().may_be == may_be)
      Line {
        species: if is_firm { @named(may_be)[0] } else { none },
        candidates: if is_firm { [] } else { @named(may_be) },
        sightings: alike.size,
        colonies: alike.sum(record => Int(record.count)),
        last_seen_on: date(alike.map(record => @survey_of(record).day).sorted()[alike.size - 1]),
      }
    })
    .sorted_by(line => -line.colonies)
}

fn Model.compare_site_list(self, site: SiteId) {
  here = @records.filter(record => @survey_of(record).site == site)
  expect read<SiteList>("/sites/{site}/species") == SiteList {
    colonies: here.sum(record => Int(record.count)),
    firm: @lines(here, is_firm: true),
    undecided: @lines(here, is_firm: false),
  }
}

data Depths is Json { min_depth_m: ranges.Meters, max_depth_m: ranges.Meters }
data Listed is Json { id: Int, name: Text, depths: List<Depths>, formerly: List<Text> }
data Checklist is Json { species: List<Listed> }

fn Model.listed(self, id: Int, region: RegionId) -> Listed? {
  bands = @species[id].habitat.bands().filter(band => band.region == region)
  if bands.is_empty() { return none }
  depths = bands
    .sorted_by(band => (band.low(), band.high()))
    .map(band => Depths { min_depth_m: depth_m(band.low()), max_depth_m: depth_m(band.high()) })
  former = @ancestors(id).map(ancestor => @name(ancestor)).filter(name => name != @name(id))
  Listed { id, name: @name(id), depths, formerly: Set.of(former).keys().sorted() }
}

fn Model.compare_checklist(self, region: RegionId) {
  var checklist = read<Checklist>("/regions/{region}/checklist")
  for edit listed in checklist.species { listed.formerly.sort() }

  expected = @current().filter_map(id => @listed(id, region))
  expect checklist.species == expected.sorted_by(listed => listed.name[..])
}

data ShownEntry is Json {
  version: Int,
  status: Text,
  possible_species: List<Named>,
  revision_id: Int?,
  reviewer_id: Int?,
}

data History is Json { history: List<ShownEntry> }

fn Model.compare_histories(self) {
  for index, record in @records {
    expected = List.filled_by(record.history.size, i => {
      entry = record.history[i]
      ShownEntry {
        version: i + 1,
        status: entry.status(),
        possible_species: @named(entry.may_be),
        revision_id: entry.revision_id,
        reviewer_id: entry.reviewer_id,
      }
    })

    expect read<History>("/sightings/{index + 1}").history == expected
  }
}

// Begins with two species, which are both seen at one site.
fn run_on_both(site: SiteId, depths: [Meters; 2], actions: [Action]) {
  with_server(() => {
    for name in ["North", "South"] { _ = scenes.add_region(name) }

    for id in 1..=3 { _ = scenes.add_site("Site {id}", region_of(id)) }

    var model = Model {}
    for id in 1..=2 {
      model.species[id] = Species { name: "s{id}", habitat: habitat(1, 0, 3) }
      expect admin().post("/species", model.species[id].body()).int_at("id") == id
    }

    model.log(site, -2, [seen(0, depths[0], 1), seen(1, depths[1], 1)])
    for action in actions {
      model.act(action)
      model.compare_sightings()
      for id in 1..=3 { model.compare_site_list(id) }

      for id in 1..=2 { model.compare_checklist(id) }
    }

    // A history only grows, so any mistake in one is still there.
    model.compare_histories()
  })
}

fn habitat(region: RegionId, low: Meters, high: Meters) -> Habitat {
  Habitat { band: Band { region, ends: (low, high) } }
}

fn seen(species: u8, depth: Meters, count: Count) -> Seen { Seen { species, depth, count } }

test "the server agrees with a plain model" (site: SiteId, depths: [Meters; 2], actions: Actions) {
  set_time_limit(5m)
  run_on_both(site, depths, actions)
}

// Drawn histories seldom get this far.
test "the server agrees with the model when a name is kept, retired and brought back" {
  slate: Slate = [seen(0, 0, 2), seen(0, 2, 3), seen(1, 3, 4)]
  late_surveys: List<Action> = List.filled_by(4, i => :log(2, i - 1, slate))
  first_days: List<Action> = [
    :split(0, :kept, habitat(1, 0, 2), habitat(1, 2, 3), none),
    :log(3, -1, slate),
    :decide_stale(0, 1, true),
    :next_day,
    :lump(2, :new, habitat(1, 0, 2)),
    :redescribe(0, :like(4), habitat(1, 0, 3)),
    :decide(1, 2, true),
    :next_day,
    :redescribe(0, :like(0), habitat(2, 0, 3)),
    :choose_candidate(0, 1),
    :next_day,
  ]
  run_on_both(2, [2, 3], first_days + late_surveys)
}
