// The regions that species live in, and the sites in them that divers survey.
import error
import json { Json }
import sql { Row }
import server/db { Page, Tx }
import server/http { Created, SignedIn }
import server/verbs { Verbs }
import ./access { Taxonomist, User }
import ./api { Added, Paging }
import ./names { Name }

pub fn add_routes(edit router: http.Router<User>) {
  router.read("GET /regions", list_regions)
  router.change("POST /regions", add_region)
  router.read("GET /sites", list_sites)
  router.change("POST /sites", add_site)
}

pub data Region is Json, Row { id: Int, name: Text }
pub data Site is Json, Row { id: Int, name: Text, region_id: Int }

pub fn find_region(edit tx: Tx, id: Int) -> Region? { tx.find<Region>(access.regions(), id) }
pub fn find_site(edit tx: Tx, id: Int) -> Site? { tx.find<Site>(access.sites(), id) }

fn list_regions(_: SignedIn<User>, paging: Paging) -> Page<Region> {
  db.page<Region>(access.regions(), "id", paging.page())
}

data NewRegion is Json { name: Name }

fn add_region(taxonomist: Taxonomist, edit tx: Tx, new: NewRegion) -> Created<Added> {
  confirmed = access.confirm_token(edit tx, taxonomist.caller.id)
  added = tx.execute_one<Added>("""
    insert into {access.regions_to_write(taxonomist, confirmed)} (name, name_key)
    values ({names.tidy(new.name)}, {names.key(new.name)})
    on conflict (name_key) do nothing returning id
    """)
    else fail error.conflict("a region already has that name", code: "name_taken")
  Created(added)
}

data SiteFilter is http.Query { region_id: Int? = none }

fn list_sites(_: SignedIn<User>, filter: SiteFilter, paging: Paging) -> Page<Site> {
  var rows = access.sites()
  if filter.region_id is some(region_id) { rows = rows.where("region_id = {region_id}") }
  db.page<Site>(rows, "id", paging.page())
}

data NewSite is Json { name: Name, region_id: Int }

fn add_site(taxonomist: Taxonomist, edit tx: Tx, new: NewSite) -> Created<Added> {
  confirmed = access.confirm_token(edit tx, taxonomist.caller.id)
  region = find_region(edit tx, new.region_id)
    else fail api.refused("region_id", "there's no such region", code: "unknown_region")
  added = tx.execute_one<Added>("""
    insert into {access.sites_to_write(taxonomist, confirmed)} (region_id, name, name_key)
    values ({region.id}, {names.tidy(new.name)}, {names.key(new.name)})
    on conflict (region_id, name_key) do nothing returning id
    """)
    else fail error.conflict("a site in that region already has that name", code: "name_taken")
  Created(added)
}
