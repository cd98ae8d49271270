// Divers log surveys. A survey is one day's sightings at one site, and is never edited.
import error
import format
import json { Json }
import sql { Row }
import time { Date }
import server/db { Page, Tx }
import server/http { Created, SignedIn }
import server/row
import server/verbs { Verbs }
import ./api { Added, Paging }
import ./catch_up
import ./meanings
import ./names { Name }
import ./ranges { Depth }
import ./sightings { Colonies, Identified, Sighting }
import ./access { User }
import ./places
import ./survey_days

pub fn add_routes(edit router: http.Router<User>) {
  router.read("GET /surveys", list_surveys)
  router.query("GET /surveys/:id", show_survey)
  router.with(
    http.Options { cpu: api.range_matching_cpu },
    slow => slow.change("POST /surveys", log_survey),
  )
}

data Survey is Json, Row { id: Int, site_id: Int, diver_id: Int, surveyed_on: Date, colonies: Int }
data Filter is http.Query { site_id: Int? = none }

fn list_surveys(_: SignedIn<User>, filter: Filter, paging: Paging) -> Page<Survey> {
  var rows = access.surveys()
  if filter.site_id is some(site_id) { rows = rows.where("site_id = {site_id}") }
  db.page<Survey>(rows, "id", paging.page())
}

data FullSurvey is Json { survey: format.Flat<Survey>, sightings: List<sightings.View> }

fn show_survey(_: SignedIn<User>, edit tx: Tx, id: Int) -> FullSurvey {
  survey = error.found(tx.find<Survey>(access.surveys(), id))
  seen = tx.all<Sighting>("select * from {sightings.all()} where survey_id = {id} order by id")
  FullSurvey { survey: format.Flat(survey), sightings: sightings.views(edit tx, seen) }
}

data NewSighting is Json { name: Name, depth_m: Depth, colonies: Colonies }
type NewSightings = List<NewSighting> where it.size <= 1000
data NewSurvey is Json { site_id: Int, surveyed_on: Date, sightings: NewSightings }

fn log_survey(diver: SignedIn<User>, edit tx: Tx, new: NewSurvey) -> Created<Added> {
  // What's sent to be saved is just what the diver wrote.
  claim before sightings.add(_, _, _, rows) {
    rows.size == new.sightings.size and every i, seen in new.sightings {
      rows[i].written_name == seen.name
        and rows[i].written_depth_m == seen.depth_m
        and rows[i].colonies == seen.colonies
    }
  }

  // A date can't be corrected, so one from before 1800 is never sent to be saved.
  claim before access.own_surveys(_, _) { new.surveyed_on.year >= 1800 }

  // No revision can come between reading the names and saving them, and none that came before is
  // skipped.
  claim before meanings.look_up(_, _, day) {
    day == new.surveyed_on and access.take_turn returned _
  }

  claim after sightings.add(_, _, added, _) returned _ {
    catch_up.late_survey(survey_id: added) called
  }

  site = places.find_site(edit tx, new.site_id)
    else fail api.refused("site_id", "there's no such site", code: "unknown_site")

  today = time.date(row.required(tx.one<Moment>("select now()")))
  if not survey_days.is_possible(new.surveyed_on, today) {
    fail api.refused(
      "surveyed_on",
      "that day has to be from 1800-01-01 through tomorrow (UTC)",
      code: "bad_date",
    )
  }

  turn = access.take_turn(edit tx, diver.id)
  survey_id = row.required(tx.execute_one<Int>("""
    insert into {access.own_surveys(diver, turn)} (site_id, diver_id, surveyed_on, colonies)
    values ({site.id}, {access.account_id(diver)}, {new.surveyed_on},
      {new.sightings.sum(seen => Int(seen.colonies))})
    returning id
    """))

  meant =
    meanings.look_up(edit tx, new.sightings.map(seen => names.key(seen.name)), new.surveyed_on)
  var rows = List<sightings.New>()
  for index, seen in new.sightings {
    species_id = meant.get(names.key(seen.name)) else fail api.refused(
      "sightings[{index}].name",
      "that name isn't on the species list",
      code: "unknown_species",
    )
    rows.push(sightings.New {
      survey_id,
      written_name: seen.name,
      written_depth_m: seen.depth_m,
      colonies: seen.colonies,
      identified: Identified.of(:firm(species_id)),
    })
  }

  sightings.add(edit tx, turn, survey_id, rows)
  catch_up.late_survey(edit tx, turn, survey_id)
  Created(Added { id: survey_id })
}
