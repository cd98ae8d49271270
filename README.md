# Splitting a coral species

A reef survey database that lumps and splits species names. Divers log sightings, and a taxonomist records revisions. An old sighting is reassigned when exactly one successor fits its region and depth, and otherwise goes to the reviewers. What the diver wrote and counted never changes. It's an HTTP service on Postgres 14 or later.

## Running it

    export ADMIN_TOKEN=$(openssl rand -hex 16)
    stet run

That serves http://127.0.0.1:8080 on a development database. `stet release` writes a build to out/, which needs `ADMIN_TOKEN` and `DATABASE_URL`, and also reads `HOST`, `PORT` and `HOSTS`. Several copies can share a database.

With the same `ADMIN_TOKEN` and an empty database, this logs a survey and splits its species:

```sh
api() { path=$1; shift; curl -s "127.0.0.1:8080$path" -H "Authorization: Bearer $ADMIN_TOKEN" "$@"; echo; }

api /regions --json '{"name": "Northern Banks"}'
api /sites --json '{"name": "The Wall", "region_id": 1}'
api /species --json '{"name": "Acropora ficta",
  "ranges": [{"region_id": 1, "min_depth_m": 0, "max_depth_m": 30}]}'
api /surveys --json '{"site_id": 1, "surveyed_on": "2019-06-14", "sightings": [
  {"name": "Acropora ficta", "depth_m": 4.5, "colonies": 7},
  {"name": "acropora ficta", "depth_m": 12, "colonies": 3}]}'

api /revisions --json '{"kind": "split", "reference": "Okoro 2027", "retired_ids": [1], "successors": [
  {"name": "Acropora alta", "ranges": [{"region_id": 1, "min_depth_m": 0, "max_depth_m": 15}]},
  {"name": "Acropora ima", "ranges": [{"region_id": 1, "min_depth_m": 10, "max_depth_m": 30}]}]}'

api /sites/1/species      # 7 colonies of alta, and 3 that are alta or ima
api /reviews
api /sightings/2/decision --json '{"species_id": 3, "version": 2, "note": "Branch tips in the photo"}'
api /sightings/2          # ima now, and still written as "acropora ficta"
api /regions/1/checklist
```

## Routes
The roles are diver, reviewer, taxonomist and admin, and each may do all that those before it may. Every route needs a bearer token, except `GET /healthz`.

| Route | Role | What it does |
|-|-|-|
| `POST /accounts` | admin | Adds an account with a `name` and a `role` |
| `POST /accounts/:id/token` | admin | Returns a new token, which ends the last one |
| `POST /regions`, `/sites`, `/species` | taxonomist | Adds one, as above, and returns its `id` |
| `POST /revisions` | taxonomist | Records a `split` (one species into several), a `lump` (several into one) or a `redescription` (a new name or ranges for one). Returns how many sightings were `reassigned` and left `undecided` |
| `GET /reviews?site_id=` | reviewer | The undecided sightings, with their candidates and whether each fits |
| `POST /sightings/:id/decision` | reviewer | Makes a sighting firm. `version` is the one that the reviewer saw. `"overrule": true` allows a current species that isn't a candidate, or corrects a firm sighting |
| `POST /surveys` | diver | Logs a survey, whose names may be retired ones |
| `GET /surveys/:id` | diver | A survey, with each sighting as written and as it's identified now |
| `GET /sightings/:id` | diver | A sighting, with every identification that it has had |
| `GET /sites/:id/species` | diver | The site's species list, in `firm` and `undecided` |
| `GET /regions/:id/checklist` | diver | The field checklist: current species, their depths and former names |
| `GET /regions`, `/sites?region_id=`, `/species?name=&is_current=`, `/species/:id`, `/surveys?site_id=`, `/revisions` | diver | The rest of the records |

Filters are optional. A list has up to 100 `items`, and its `next` goes in `?after=` for more. Send an `idempotency-key` header to make a write safe to retry. A refusal is `{"error": …}`, often with a `code` and the `field` at fault. NOTES.md has the smaller rules and the limits.

## How sure it is
**Proved,** of the functions that decide these things:
- A revision makes a sighting firm just when exactly one successor fits its region and depth and no other candidate remains, and then as that successor. It leaves other species' sightings alone.
- It never rules out a successor that fits or a candidate that it didn't retire, and offers nothing but those candidates and its own successors. If no successor fits, it keeps them all.
- A decision is refused as stale or off the list just when its version is old, or it names a species that wasn't possible without overruling.
- Given a site's totals for each identification, its list's firm lines add up to the firm colonies, its undecided lines to the undecided ones, and the two to the whole.

**Checked by the database at every commit:** a sighting's written name, depth and count never change, and nor does its history. Nothing of a survey is deleted, and its sightings add up to the total that was logged.

**Only tested:** all of the SQL, including finding the sightings that a revision affects, saving the results and adding up a site's totals. So are what a name means on a given day, late surveys, checklists, roles, retries, races and crashes. The server is compared with a plain model on generated histories, and test/largest.py races two real copies and sends requests at the limits. By hand, a split of a million sightings took 45 seconds.
