// Runs generated histories on the server and on a plain model, and compares them after each action.
// The model is written from the spec and NOTES.md, and calls none of the server's code.
import keys
import server/scenarios
import ./scenes { admin, with_server }
import ./ranges

with scenarios
with Keys, keys.KeyChecks = scenes.test_keys()

// The world is small, so that ranges often overlap, touch and miss. Site n is in region n.
type RegionId = Int where 1 <= it <= 2
type Meters = Int where 0 <= it <= 3
type Count = Int where 1 <= it <= 9
data Spot { region: RegionId, depth: Meters }
data Band { region: RegionId, ends: (Meters, Meters) }
data Habitat { band: Band, other: Band? = none }

// A u8 picks one of the species or sightings that there are by then.
type Action =
  | log(u8, Spot, Count)
  | split(u8, Habitat, Habitat, Habitat?)
  | lump(u8, Habitat)
  | redescribe(u8, Habitat)
  | decide(u8, u8)

type Actions = List<Action> where it.size <= 12

// Species n is named "sn", and is habitats[n - 1].
data Change { from: List<Int>, into: List<Int> }
data Record { written: Int, spot: Spot, count: Count, may_be: List<Int>, is_firm: Bool }

data Model { habitats: List<Habitat> = [], changes: List<Change> = [], records: List<Record> = [] }

fn Habitat.bands(self) -> List<Band> {
  if @other is some(other) { [@band, other] } else { [@band] }
}

fn Band.low(self) -> Int { min(@ends.0, @ends.1) }
fn Band.high(self) -> Int { max(@ends.0, @ends.1) }

fn Model.current(self) -> List<Int> {
  List.filled_by(@habitats.size, i => i + 1).filter(id => not @changes.any(c => c.from.has(id)))
}

fn Model.after(self, take record: Record, change: Change) -> Record {
  if not record.may_be.any(id => change.from.has(id)) { return record }
  fitting = change.into.filter(id => @habitats[id - 1].bands().any(band => {
    band.region == record.spot.region and band.low() <= record.spot.depth <= band.high()
  }))

  record.may_be.retain(id => not change.from.has(id))
  record.may_be.extend(if fitting.is_empty() { change.into } else { fitting })
  record.is_firm = record.may_be.size == 1 and fitting.size == 1
  record
}

fn Model.new_species(edit self, habitat: Habitat) -> Text {
  @habitats.push(habitat)
  ranges = habitat.bands().map(band => {
    "\{\"region_id\":{band.region},\"min_depth_m\":{band.low()},\"max_depth_m\":{band.high()}}"
  })

  "\{\"name\":\"s{@habitats.size}\",\"ranges\":[{ranges.join(",")}]}"
}

fn Model.revise(edit self, kind: Str, from: List<Int>, habitats: [Habitat]) {
  var bodies = List<Text>(), into = List<Int>()
  for habitat in habitats {
    bodies.push(@new_species(habitat))
    into.push(@habitats.size)
  }

  expect admin().post("/revisions", scenes.revision_body(kind, from, bodies)).status() == 201
  change = Change { from, into }
  @records = @records.map(record => @after(record, change))
  @changes.push(change)
}

fn pick(ids: [Int], choice: Int) -> Int { ids[choice % ids.size] }

fn Model.act(edit self, action: Action) {
  current = @current()
  match action {
    :log(choice, spot, count) => {
      written = Int(choice) % @habitats.size + 1
      depth = ranges.Meters.units(spot.depth * 10)
      _ = scenes.log(spot.region, [scenes.seen("S{written}", depth, count)])
      var record = Record { written, spot, count, may_be: [written], is_firm: true }
      for change in @changes { record = @after(record, change) }

      @records.push(record)
    }
    :split(choice, a, b, c) => {
      @revise(
        "split",
        [pick(current, choice)],
        if c is some(third) { [a, b, third] } else { [a, b] },
      )
    }
    :lump(choice, habitat) => if current.size > 1 {
      @revise("lump", [pick(current, choice), pick(current, Int(choice) + 1)], [habitat])
    }
    :redescribe(choice, habitat) => @revise("redescription", [pick(current, choice)], [habitat])
    :decide(which, choice) => if not @records.is_empty() {
      (index, chosen) = (Int(which) % @records.size, pick(current, choice))
      version = admin().get("/sightings/{index + 1}").int_at("version")
      reply = admin().post("/sightings/{index + 1}/decision", scenes.decision(chosen, version))
      edit record = @records[index]
      expect reply.status() == if record.may_be.has(chosen) { 204 } else { 422 }
      if reply.status() == 204 {
        record.may_be = [chosen]
        record.is_firm = true
      }
    }
  }
}

fn Record.label(self) -> Text {
  @may_be.map(id => "s{id}").join("|") + if @is_firm { "" } else { "?" }
}

// Returns the colonies on a site's list, by their labels.
fn site_list(site: Int) -> Map<Text, Int> {
  list = admin().get("/sites/{site}/species")
  var colonies = Map<Text, Int>()
  for i in 0..list.int_at("firm.size") {
    colonies[list.text_at("firm.{i}.species.name")] = list.int_at("firm.{i}.colonies")
  }

  for i in 0..list.int_at("undecided.size") {
    at = "undecided.{i}.candidates"
    names = List.filled_by(list.int_at("{at}.size"), j => list.text_at("{at}.{j}.name"))
    colonies[names.join("|") + "?"] = list.int_at("undecided.{i}.colonies")
  }

  colonies
}

fn Model.compare(self) {
  for index, record in @records {
    expect scenes.identified(index + 1) == [record.label()]
    survey = admin().get("/surveys/{index + 1}")
    expect survey.text_at("sightings.0.written_name") == "S{record.written}"
    expect survey.int_at("sightings.0.colonies") == record.count
    expect survey.int_at("colonies") == record.count
  }

  expect admin().get("/reviews").int_at("items.size") == @records.count(r => not r.is_firm)
  for region in 1..=2 {
    var colonies = Map<Text, Int>()
    for record in @records {
      if record.spot.region == region { colonies.get_or_insert(record.label(), 0) += record.count }
    }

    expect site_list(region) == colonies
    checklist = admin().get("/regions/{region}/checklist")
    listed =
      List.filled_by(checklist.int_at("species.size"), i => checklist.int_at("species.{i}.id"))
    expect listed.sorted()
      == @current().filter(id => @habitats[id - 1].bands().any(b => b.region == region))
  }
}

test "the server agrees with a plain model" (spots: [Spot; 2], actions: Actions) {
  set_time_limit(5m)
  with_server(() => {
    for name in ["North", "South"] { _ = scenes.add_site(name, scenes.add_region(name)) }

    var model = Model {}
    for index, spot in spots {
      body = model.new_species(Habitat { band: Band { region: 1, ends: (0, 3) } })
      expect admin().post("/species", body).status() == 201
      model.act(:log(u8(index), spot, 1))
    }

    for action in actions {
      model.act(action)
      model.compare()
    }
  })
}
