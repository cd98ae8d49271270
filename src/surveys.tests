import keys
import server/scenarios
import ./scenes { admin, hire, log, seen, survey_body }
import ./statements { broken_rule }
import ./small_reef { ficta, split_body, with_reef }

with scenarios
with Keys, keys.KeyChecks = scenes.test_keys()

test "a survey keeps each name as it was written, and is firm even outside the known range" {
  with_reef(() => {
    dee = hire("dee", "diver")
    body = survey_body(1, [seen(" acropora  FICTA", 4.5, 7), seen(ficta, 45, 2)])
    survey = dee.get("/surveys/{dee.post("/surveys", body).int_at("id")}")
    expect survey.int_at("colonies") == 9 and survey.int_at("diver_id") == 2
    expect survey.text_at("sightings.0.written_name") == " acropora  FICTA"
    expect survey.json_at("sightings.0.depth_m") == "4.5"
    expect survey.json_at("sightings.0.species") == `{"id":1,"name":"Acropora ficta"}`
    expect survey.text_at("sightings.1.status") == "firm"
  })
}

test "a survey that found nothing is kept too, and surveys are listed by site" {
  with_reef(() => {
    lagoon = scenes.add_site("Lagoon", 1)
    _ = log(1, [seen(ficta, 3, 1)])
    expect admin().get("/surveys/{log(lagoon, [])}").int_at("colonies") == 0
    expect admin().get("/surveys").int_at("items.size") == 2
    expect admin().get("/surveys?site_id={lagoon}").int_at("items.size") == 1
    expect admin().get("/surveys/3").status() == 404
  })
}

test "a survey with a mistake is refused whole" {
  with_reef(() => {
    good = seen(ficta, 3, 1)
    for (body, field) in [
      (survey_body(1, [good, seen("Acropora vera", 3, 1)]), "sightings[1].name"),
      (survey_body(1, [good, seen(ficta, 3, 0)]), "sightings[1].colonies"),
      (survey_body(99, [good]), "site_id"),
      (survey_body(1, [good], "2027-03-03"), "surveyed_on"),
      (survey_body(1, [good], "0000-01-01"), "surveyed_on"),
    ] {
      expect admin().post("/surveys", body).text_at("field") == field
    }

    expect admin().get("/surveys").int_at("items.size") == 0
    expect admin().post("/surveys", survey_body(1, [good], "2027-03-02")).status() == 201
  })
}

test "a survey is dated from 1800 through tomorrow, and a refusal says so" {
  with_reef(() => {
    slate = [seen(ficta, 3, 1)]
    for day in ["0219-06-14", "1799-12-31", "2027-03-03"] {
      refusal = admin().post("/surveys", survey_body(1, slate, day))
      expect refusal.status() == 422 and refusal.text_at("code") == "bad_date"
      expect refusal.text_at("field") == "surveyed_on"
      expect refusal.text_at("error").contains("from 1800-01-01 through tomorrow (UTC)")
    }

    expect admin().get("/surveys").int_at("items.size") == 0
    expect admin().post("/surveys", survey_body(1, slate, "1800-01-01")).status() == 201
    expect admin().get("/sites/1/species").text_at("firm.0.last_seen_on") == "1800-01-01"
  })
}

test "a retry doesn't count the colonies twice, even if a reply is lost" {
  with_reef(() => {
    body = survey_body(1, [seen(ficta, 3, 5)])
    dee = hire("dee", "diver").with_header("idempotency-key", "slate 1")
    _ = simulate(only: [:lost_reply], () => dee.post("/surveys", body))
    expect dee.post("/surveys", body).status() == 201
    expect dee.get("/surveys").int_at("items.size") == 1
  })
}

test "an idempotency key is its diver's own, and is for one request" {
  with_reef(() => {
    dee = hire("dee", "diver").with_header("idempotency-key", "slate 1")
    dan = hire("dan", "diver").with_header("idempotency-key", "slate 1")
    for (diver, id) in [(dee, 1), (dan, 2), (dee, 1)] {
      reply = diver.post("/surveys", survey_body(1, [seen(ficta, 5, 3)], "2019-06-14"))
      expect reply.status() == 201 and reply.int_at("id") == id
    }

    other = dee.post("/surveys", survey_body(1, [seen(ficta, 5, 4)], "2019-06-14"))
    expect other.status() == 409 and other.text_at("code") == "key_reused"
    expect admin().get("/sites/1/species").int_at("colonies") == 6
  })
}

test "a survey past a limit is refused, and one at every limit keeps its total through a split" {
  set_time_limit(2m)
  with_reef(() => {
    most = seen(ficta, 11_000, 1_000_000)
    for body in [
      survey_body(1, List.filled(1001, most), "2019-06-14"),
      survey_body(1, [seen(ficta, 11_000, 1_000_001)], "2019-06-14"),
      survey_body(1, [most], "2019-06-14").replace("11000.0", "11000.1"),
    ] {
      expect admin().post("/surveys", body).status() == 400
    }

    expect admin().get("/surveys").int_at("items.size") == 0
    largest = survey_body(1, List.filled(1000, most), "2019-06-14")
    expect admin().post("/surveys", largest).status() == 201
    revised = admin().post("/revisions", split_body())
    expect revised.int_at("reassigned") == 0 and revised.int_at("undecided") == 1000
    for path in ["/surveys/1", "/sites/1/species"] {
      expect admin().get(path).int_at("colonies") == 1_000_000_000
    }
  })
}

test "the database refuses to change what a diver recorded" {
  with_reef(() => {
    _ = log(1, [seen(ficta, 3, 5), seen(ficta, 4, 2)])
    before = admin().get("/surveys/1").body
    rule = "divers_record_is_final"
    expect broken_rule(["update sighting set written_name = 'Porites falsa'"]) == rule
    expect broken_rule(["update sighting set colonies = 7 - colonies"]) == rule
    expect broken_rule(["update sighting set depth_m = 9"]) == rule
    expect broken_rule(["delete from sighting"]) == "identification_sighting_id_fkey"
    expect broken_rule(["update survey set surveyed_on = '2020-01-01'"]) == "survey_is_final"
    expect broken_rule([
      "insert into sighting values (3, 1, 'Acropora ficta', 3, 1, 1, true, array[1])",
      "insert into identification values (3, 1, true, array[1])",
    ]) == "colonies_add_up"
    expect broken_rule(["update sighting set version = version"]) is none

    expect admin().get("/surveys/1").body == before
  })
}
