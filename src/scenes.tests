// Helpers for the tests that run the real server beside an empty database, on a simulated network
// and clock. The clock starts on 2027-03-01.
import json
import keys { FakeKeys }
import server/db { Schema }
import server/scenarios { TestClient, as_user }
import server/test_db
import ./database
import ./main
import ./ranges { Depth, Range }

const admin_token: Str = "the admin's token for tests"

// The test database accepts any client, so its password is empty.
pub fn test_keys() -> FakeKeys {
  FakeKeys.with_keys([("DATABASE_URL", "".bytes), ("ADMIN_TOKEN", admin_token.bytes)])
}

pub fn with_server(scene: fn()) { test_db.run(main.main, database.Migrations.steps, scene) }

fn with_token(name: Str, token: Str) -> TestClient {
  as_user(name).with_header("authorization", "Bearer {token}")
}

pub fn admin() -> TestClient { with_token("admin", admin_token) }

pub fn hire(name: Str, role: Str) -> TestClient {
  body = json.object().text("name", name).text("role", role).finish()
  id = admin().post("/accounts", body).int_at("id")
  with_token(name, admin().post("/accounts/{id}/token", "").text_at("token"))
}

pub fn add_region(name: Str) -> Int {
  admin().post("/regions", json.object().put("name", name).finish()).int_at("id")
}

pub fn site_body(name: Str, region_id: Int) -> Text {
  json.object().put("name", name).put("region_id", region_id).finish()
}

pub fn range(region_id: Int, min_depth_m: Depth, max_depth_m: Depth) -> Range {
  Range { region_id, min_depth_m, max_depth_m }
}

pub fn species_body(name: Str, lives_in: [Range]) -> Text {
  json.object().put("name", name).put("ranges", lives_in).finish()
}

pub fn add_species(name: Str, lives_in: [Range]) -> Int {
  admin().post("/species", species_body(name, lives_in)).int_at("id")
}
