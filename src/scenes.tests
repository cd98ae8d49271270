// Helpers for the tests that run the real server beside an empty database, on a simulated network
// and clock. The clock starts on 2027-03-01.
import json { Json }
import keys { FakeKeys }
import server/db { Schema }
import server/scenarios { Reply, TestClient, as_user }
import server/test_db
import ./database
import ./main
import ./ranges { Depth, Range }

const admin_token: Str = "the admin's token for tests"

// The test database accepts any client, so its password is empty.
pub fn test_keys() -> FakeKeys {
  FakeKeys.with_keys([("DATABASE_URL", "".bytes), ("ADMIN_TOKEN", admin_token.bytes)])
}

pub fn with_server(scene: fn()) { test_db.run(main.main, database.Migrations.steps, scene) }

pub fn with_token(name: Str, token: Str) -> TestClient {
  as_user(name).with_header("authorization", "Bearer {token}")
}

pub fn admin() -> TestClient { with_token("admin", admin_token) }

pub fn hire(name: Str, role: Str) -> TestClient {
  body = json.object().text("name", name).text("role", role).finish()
  id = admin().post("/accounts", body).int_at("id")
  with_token(name, admin().post("/accounts/{id}/token", "").text_at("token"))
}

pub fn add_region(name: Str) -> Int {
  admin().post("/regions", json.object().put("name", name).finish()).int_at("id")
}

pub fn site_body(name: Str, region_id: Int) -> Text {
  json.object().put("name", name).put("region_id", region_id).finish()
}

pub fn range(region_id: Int, min_depth_m: Depth, max_depth_m: Depth) -> Range {
  Range { region_id, min_depth_m, max_depth_m }
}

pub fn species_body(name: Str, lives_in: [Range]) -> Text {
  json.object().put("name", name).put("ranges", lives_in).finish()
}

pub fn add_species(name: Str, lives_in: [Range]) -> Int {
  admin().post("/species", species_body(name, lives_in)).int_at("id")
}

pub fn add_site(name: Str, region_id: Int) -> Int {
  admin().post("/sites", site_body(name, region_id)).int_at("id")
}

pub data Seen is Json { name: Text, depth_m: Depth, colonies: Int }

pub fn seen(name: Str, depth_m: Depth, colonies: Int) -> Seen { Seen { name, depth_m, colonies } }

pub fn survey_body(site_id: Int, sightings: [Seen], day: Str = "2027-02-01") -> Text {
  json.object().put("site_id", site_id).put("surveyed_on", day).put("sightings", sightings).finish()
}

// Logs a survey, and returns its id.
pub fn log(site_id: Int, sightings: [Seen], day: Str = "2027-02-01") -> Int {
  admin().post("/surveys", survey_body(site_id, sightings, day)).int_at("id")
}

pub fn revision_body(kind: Str, retired_ids: [Int], successors: [Text]) -> Text {
  retired = json.encode(retired_ids)
  listed = successors.join(",")
  "\{\"kind\":\"{kind}\",\"reference\":\"A paper\",\"retired_ids\":{retired},\"successors\":[{listed}]}"
}

pub fn revise(kind: Str, retired_ids: [Int], successors: [Text]) -> Reply {
  admin().post("/revisions", revision_body(kind, retired_ids, successors))
}

pub fn withdraw(revision_id: Int, reason: Str = "A slip") -> Reply {
  admin().post("/revisions/{revision_id}/withdrawal", json.object().put("reason", reason).finish())
}

// Withdraws a revision, and returns how many sightings ended firm and how many undecided.
pub fn take_back(revision_id: Int) -> (Int, Int) {
  reply = withdraw(revision_id)
  expect reply.status() == 200
  (reply.int_at("firm"), reply.int_at("undecided"))
}

pub fn bodies(paths: [Str]) -> List<Text> { paths.map(path => admin().get(path).body) }

pub fn ids(page: Reply) -> List<Int> {
  List.filled_by(page.int_at("items.size"), i => page.int_at("items.{i}.id"))
}

// Returns one field of each of a survey's sightings, as JSON.
pub fn of_each_sighting(survey_id: Int, field: Str) -> List<Text> {
  survey = admin().get("/surveys/{survey_id}")
  List.filled_by(survey.int_at("sightings.size"), i => survey.json_at("sightings.{i}.{field}"))
}

// Returns what each of a survey's sightings is now, as "alta" if it's firm or else "alta|ima?".
pub fn identified(survey_id: Int) -> List<Text> {
  survey = admin().get("/surveys/{survey_id}")
  var found = List<Text>()
  for index in 0..survey.int_at("sightings.size") {
    at = "sightings.{index}"
    if survey.text_at("{at}.status") == "firm" {
      found.push(survey.text_at("{at}.species.name"))
      continue
    }

    count = survey.int_at("{at}.candidates.size")
    found.push(
      List.filled_by(count, i => survey.text_at("{at}.candidates.{i}.name")).join("|") + "?"
    )
  }

  found
}

// Returns the history of each of a survey's sightings, as in "1, then 3|4?". An entry is its
// species' id if it's firm, and otherwise its candidates' ids and a question mark.
pub fn histories(survey_id: Int) -> List<Text> {
  of_each_sighting(survey_id, "id").map(id => {
    shown = admin().get("/sightings/{id}")
    entries = List.filled_by(shown.int_at("history.size"), index => {
      at = "history.{index}"
      count = shown.int_at("{at}.possible_species.size")
      listed = List.filled_by(count, i => shown.json_at("{at}.possible_species.{i}.id")).join("|")
      if shown.text_at("{at}.status") == "firm" { listed } else { listed + "?" }
    })

    entries.join(", then ")
  })
}

// Two regions with a site in each, where ficta (species 1) and falsa (2) live down to 30 m.
pub data Reef { north: Int, south: Int, north_site: Int, south_site: Int }

pub fn Reef.set_up() -> Reef {
  (north, south) = (add_region("North"), add_region("South"))
  for name in ["ficta", "falsa"] {
    _ = add_species(name, [range(north, 0, 30), range(south, 0, 30)])
  }

  Reef { north, south, north_site: add_site("Wall", north), south_site: add_site("Lagoon", south) }
}

// In the north, alta (3) is shallow and ima (4) is deep, and both live at 10 to 15 m. The south has
// only australis (5).
pub fn Reef.split_ficta(self) -> Reply {
  admin().post(
    "/revisions",
    revision_body(
      "split",
      [1],
      [
        species_body("alta", [range(@north, 0, 15)]),
        species_body("ima", [range(@north, 10, 30)]),
        species_body("australis", [range(@south, 0, 30)]),
      ],
    ),
  )
}

pub fn decision(species_id: Int, version: Int, overrule: Bool = false) -> Text {
  json.object()
    .put("species_id", species_id)
    .put("version", version)
    .put("overrule", overrule)
    .put("note", "From the photo")
    .finish()
}

pub fn correction(depth_m: Depth, version: Int) -> Text {
  json.object()
    .put("depth_m", depth_m)
    .put("version", version)
    .put("note", "Misread slate")
    .finish()
}
