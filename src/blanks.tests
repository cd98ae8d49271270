// Text that's blank, or has stray blanks in it. These are on the small reef.
import json
import keys
import server/scenarios { Reply }
import ./scenes { admin, range, seen }
import ./small_reef { ficta_id, species_at, una, with_reef }

with scenarios
with Keys, keys.KeyChecks = scenes.test_keys()

// Each text that a request has to have. Once sighting 1 is logged as una, one of each can be sent,
// in this order.
type Field = correction_note | decision_note | reference | reason | account_name

fn Field.send(self, text: Str) -> Reply {
  quoted = json.quote(text)
  match self {
    :correction_note =>
      admin().post("/sightings/1/depth", `{"depth_m":6,"version":1,"note":` + quoted + "}")
    :decision_note =>
      admin().post("/sightings/1/decision", `{"species_id":2,"version":2,"note":` + quoted + "}")
    :reference => {
      body = scenes.revision_body("redescription", [ficta_id], [species_at("Acropora vera", 0, 30)])
      admin().post("/revisions", body.replace(`"A paper"`, quoted))
    }
    :reason => scenes.withdraw(1, text)
    :account_name => admin().post("/accounts", `{"role":"diver","name":` + quoted + "}")
  }
}

// Returns what was stored of the text that `send` sent.
fn Field.stored(self) -> Text {
  match self {
    :correction_note => admin().get("/sightings/1").text_at("history.1.note")
    :decision_note => admin().get("/sightings/1").text_at("history.2.note")
    :reference => admin().get("/revisions").text_at("items.0.reference")
    :reason => admin().get("/revisions").text_at("items.0.withdrawal.reason")
    :account_name => admin().get("/accounts").text_at("items.1.name")
  }
}

fn records() -> List<Text> {
  scenes.bodies(["/sightings/1", "/revisions", "/species", "/accounts"])
}

test "a note, a reference or an account's name needs a visible character, and keeps its spaces" {
  with_reef(() => {
    _ = scenes.log(1, [seen(una, 5, 1)])
    for field in Field.all {
      before = records()
      for blank in [" ", "\n", "\u{200b}"] { expect field.send(blank).status() == 400 }

      expect records() == before
      expect field.send(" seen ").status() is 200 | 201 | 204
      expect field.stored() == " seen "
    }
  })
}

table Blank       | text: Str  | is_space: Bool {
  space           | " "        | true
  tab             | "\t"       | true
  line_feed       | "\n"       | true
  carriage_return | "\r"       | true
  no_break_space  | "\u{a0}"   | true
  line_separator  | "\u{2028}" | true
  wide_space      | "\u{3000}" | true
  bell            | "\u{7}"    | false
  soft_hyphen     | "\u{ad}"   | false
  zero_width      | "\u{200b}" | false
  byte_order_mark | "\u{feff}" | false
}

type Blanks = List<Blank> where it.size <= 6

fn text_of(blanks: [Blank]) -> Text { blanks.map(blank => blank.text).join("") }

test "no mix of blanks is enough for such a text, and one letter among them is" (
  before: Blanks,
  after: Blanks,
) {
  set_time_limit(2m)
  with_reef(() => {
    _ = scenes.log(1, [seen(una, 5, 1)])
    for field in Field.all {
      expect field.send(text_of(before + after)).status() == 400

      text = "{text_of(before)}é{text_of(after)}"
      longest = text.pad_end(if field == :account_name { 100 } else { 2000 })
      expect field.send(longest + " ").status() == 400
      expect field.send(longest).status() is 200 | 201 | 204
      expect field.stored() == longest
    }
  })
}

test "a species is listed without its stray blanks, and a diver's name keeps them" {
  with_reef(() => {
    pasted = "  Acropora\nnova "
    _ = scenes.add_species(pasted, [range(1, 0, 30)])
    expect admin().get("/regions/1/checklist").text_at("species.1.name") == "Acropora nova"

    id = scenes.log(1, [seen(pasted, 5, 1)])
    expect scenes.identified(id) == ["Acropora nova"]
    expect admin().get("/surveys/{id}").text_at("sightings.0.written_name") == pasted
  })
}

// A run of blanks that has any invisible ones has a space at each end, to keep them out of a word.
fn gap(blanks: [Blank]) -> Text {
  if blanks.all(blank => blank.is_space) { text_of(blanks) } else { " {text_of(blanks)} " }
}

// The soft hyphen inside the last word is part of how it's spelled.
test "a new name has one plain space between its words, and none around them" (runs: [Blanks; 4]) {
  set_time_limit(2m)
  pasted = "{gap(runs[0])}Ré{gap(runs[1])}\tVERA\n{gap(runs[2])}no\u{ad}va{gap(runs[3])}"
  with_reef(() => {
    _ = (scenes.add_region(pasted), scenes.add_site(pasted, 1))
    body = species_at(pasted, 0, 30)
    expect admin().post("/species", body).status() == 201
    expect scenes.revise("redescription", [3], [body]).status() == 201

    for (path, field) in [
      ("/regions", "items.1.name"),
      ("/sites", "items.1.name"),
      ("/species/3", "name"),
      ("/species/4", "name"),
    ] {
      expect admin().get(path).text_at(field) == "Ré VERA no\u{ad}va"
    }

    survey = admin().get("/surveys/{scenes.log(1, [seen(pasted, 5, 1)])}")
    expect survey.int_at("sightings.0.species.id") == 4
    expect survey.text_at("sightings.0.written_name") == pasted
  })
}
