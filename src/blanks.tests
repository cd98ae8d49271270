// Text that's blank, or has stray blanks in it.
import json
import keys
import server/scenarios { Reply }
import ./scenes { admin, range, seen, species_body, with_server }

with scenarios
with Keys, keys.KeyChecks = scenes.test_keys()

// Ficta is species 1 and una is 2. Sighting 1 is of una.
fn set_up() {
  _ = scenes.add_site("Wall", scenes.add_region("North"))
  _ = scenes.add_species("Acropora ficta", [range(1, 0, 30)])
  _ = scenes.add_species("Porites una", [range(1, 0, 20)])
  _ = scenes.log(1, [seen("Porites una", 5, 1)])
}

// Each text that a request has to have. One of each can be sent, in this order.
type Field = correction_note | decision_note | reference | account_name

fn Field.send(self, text: Str) -> Reply {
  quoted = json.quote(text)
  match self {
    :correction_note =>
      admin().post("/sightings/1/depth", `{"depth_m":6,"version":1,"note":` + quoted + "}")
    :decision_note =>
      admin().post("/sightings/1/decision", `{"species_id":2,"version":2,"note":` + quoted + "}")
    :reference =>
      admin().post("/revisions", redescription("Acropora vera").replace(`"A paper"`, quoted))
    :account_name => admin().post("/accounts", `{"role":"diver","name":` + quoted + "}")
  }
}

// Returns what was stored of the text that `send` sent.
fn Field.stored(self) -> Text {
  match self {
    :correction_note => admin().get("/sightings/1").text_at("history.1.note")
    :decision_note => admin().get("/sightings/1").text_at("history.2.note")
    :reference => admin().get("/revisions").text_at("items.0.reference")
    :account_name => admin().get("/accounts").text_at("items.1.name")
  }
}

fn redescription(name: Str) -> Text {
  scenes.revision_body("redescription", [1], [species_body(name, [range(1, 0, 30)])])
}

fn records() -> List<Text> {
  ["/sightings/1", "/revisions", "/species", "/accounts"].map(path => admin().get(path).body)
}

test "a note, a reference or an account's name needs a visible character, and keeps its spaces" {
  with_server(() => {
    set_up()
    for field in Field.all {
      before = records()
      for blank in [" ", "\n", "\u{200b}"] { expect field.send(blank).status() == 400 }

      expect records() == before
      expect field.send(" seen ").status() is 201 | 204
      expect field.stored() == " seen "
    }
  })
}
