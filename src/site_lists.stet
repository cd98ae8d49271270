// The species that have been seen at a site, with firm identifications apart from undecided ones.
import error
import format
import json { Json }
import sql { Row }
import time { Date }
import server/db { Tx }
import server/http { SignedIn }
import server/verbs { Verbs }
import ./places { Site }
import ./sightings { Identified }
import ./species_by_id { ById, Named }
import ./access { User }

pub fn add_routes(edit router: http.Router<User>) { router.query("GET /sites/:id/species", show) }

data Totals is Json, Row { sightings: Int, colonies: Int, last_seen_on: Date }

// All of a site's sightings that have one identification.
data Group is Row { identified: Identified, totals: Totals }

data Firm is Json { species: Named, totals: format.Flat<Totals> }

// These colonies are one of the candidates, and aren't counted under any of them.
data Undecided is Json { candidates: List<Named>, totals: format.Flat<Totals> }

data SiteList is Json { site: Site, colonies: Int, firm: List<Firm>, undecided: List<Undecided> }

fn show(_: SignedIn<User>, edit tx: Tx, id: Int) -> SiteList {
  // It shows no ranges, and a site's species can have more than a request has memory for.
  claim access.ranges never called

  site = error.found(places.find_site(edit tx, id))
  groups = tx.all<Group>("""
    select is_firm, species_ids, count(*) as sightings, sum(sighting.colonies)::bigint as colonies,
      max(surveyed_on) as last_seen_on
    from {access.sightings()} join {access.surveys()} on survey.id = sighting.survey_id
    where site_id = {id} group by is_firm, species_ids
    order by colonies desc, species_ids
    """)
  known = species_by_id.load(edit tx, groups.flat_map(group => group.identified.species_ids))
  SiteList.of(site, groups, known)
}

spec fn colonies_in(groups: [Group], is_firm: Bool) -> Int {
  groups.sum(group => if group.identified.is_firm == is_firm { group.totals.colonies } else { 0 })
}

spec fn shows(named: [Named], ids: [Int], known: ById) -> Bool {
  named.size == ids.size and every i in 0..ids.size {
    named[i].id == ids[i] and known.has_name(ids[i], named[i].name)
  }
}

fn SiteList.of(site: Site, groups: [Group], known: ById) -> SiteList {
  spec firm_colonies = result.firm.sum(line => line.totals.value.colonies)
  spec undecided_colonies = result.undecided.sum(line => line.totals.value.colonies)
  claim firm_colonies == colonies_in(groups, is_firm: true)
  claim undecided_colonies == colonies_in(groups, is_firm: false)
  claim result.colonies == firm_colonies + undecided_colonies

  // Each group has one line, on its own side of the list, with its own species and totals.
  spec firm = groups.filter(group => group.identified.is_firm)
  spec undecided = groups.filter(group => not group.identified.is_firm)
  claim result.site == site
  claim result.firm.size == firm.size and result.undecided.size == undecided.size
  claim every i, line in result.firm {
    shows([line.species], firm[i].identified.species_ids, known)
      and line.totals.value == firm[i].totals
  }

  claim every i, line in result.undecided {
    shows(line.candidates, undecided[i].identified.species_ids, known)
      and line.totals.value == undecided[i].totals
  }

  var list = SiteList { site, colonies: 0, firm: [], undecided: [] }
  for group in groups {
    list.colonies += group.totals.colonies
    totals = format.Flat(group.totals)
    match group.identified.identification() {
      :firm(id) => list.firm.push(Firm { species: known.named(id), totals })
      :undecided(ids) => {
        list.undecided.push(Undecided { candidates: ids.map(id => known.named(id)), totals })
      }
    }
  }

  list
}
