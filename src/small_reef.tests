// The reef for tests that need only one place: region 1, site 1, and two species. For two regions,
// use scenes.Reef.
import server/scenarios { Reply }
import ./ranges { Depth }
import ./scenes { admin, range, seen }

pub const ficta: Str = "Acropora ficta"
pub const una: Str = "Porites una"
pub const altera: Str = "Porites altera"
pub const alta: Str = "Acropora alta"
pub const ima: Str = "Acropora ima"

pub const ficta_id = 1
pub const una_id = 2

// These are the first split's. The next has 5 and 6.
pub const alta_id = 3
pub const ima_id = 4

// Ficta lives down to 30 m, and una down to 20 m.
pub fn with_reef(scene: fn()) {
  scenes.with_server(() => {
    _ = scenes.add_site("Wall", scenes.add_region("North"))
    _ = scenes.add_species(ficta, [range(1, 0, 30)])
    _ = scenes.add_species(una, [range(1, 0, 20)])
    scene()
  })
}

// Logs the slate, which has ficta at 5, 12 and 25 m, and returns the survey's id.
pub fn log_slate(dated: Str = "2019-06-14") -> Int {
  scenes.log(1, [seen(ficta, 5, 3), seen(ficta, 12, 4), seen(ficta, 25, 7)], dated)
}

// The body of a new species or a successor, with one range in the reef's region.
pub fn species_at(name: Str, min_depth_m: Depth, max_depth_m: Depth) -> Text {
  scenes.species_body(name, [range(1, min_depth_m, max_depth_m)])
}

pub fn split_body(species_id: Int = ficta_id, shallow: Str = alta) -> Text {
  scenes.revision_body("split", [species_id], [species_at(shallow, 0, 15), species_at(ima, 10, 30)])
}

// Splits a species into alta (0 to 15 m) and ima (10 to 30 m), and returns the revision's id.
// `shallow` is another name for the first of them.
pub fn split(species_id: Int = ficta_id, shallow: Str = alta) -> Int {
  reply = admin().post("/revisions", split_body(species_id, shallow))
  expect reply.status() == 201
  reply.int_at("id")
}

// Adds a third species to lump una with, and returns its id.
pub fn add_altera() -> Int { scenes.add_species(altera, [range(1, 10, 30)]) }

pub fn redescribe(species_id: Int, name: Str, min_depth_m: Depth, max_depth_m: Depth) -> Reply {
  scenes.revise("redescription", [species_id], [species_at(name, min_depth_m, max_depth_m)])
}
