# Splitting a coral species

Scientists sometimes decide that one coral species is really several, which unsettles years of reef surveys. This HTTP service keeps those surveys in step with the species list. Divers log sightings, and a taxonomist records each split, lump or redescription as a *revision*, or withdraws one that was a mistake.

A revision retires some species, and puts *successors* in their place. An old sighting is reassigned when exactly one successor fits its region and depth, and is then *firm*. Otherwise it's *undecided*, and goes to the reviewers with its *candidates*, the species that it may be. What the diver wrote and counted is always kept, though a reviewer can correct a mistyped depth.

## Getting started
You need Stet and Postgres 14 or later. The example also uses openssl, and curl 7.82 or later. Run its steps in one shell, from the project's folder.

### Start it
`ADMIN_TOKEN` is the first admin's token. It needs at least 16 bytes, or the program doesn't start.

```sh
export ADMIN_TOKEN=$(openssl rand -hex 16)
stet run > server.log 2>&1 &
curl -s --retry 300 --retry-delay 1 --retry-connrefused 127.0.0.1:8080/healthz; echo
```

That builds the server, and waits until it serves http://127.0.0.1:8080 on a development database. The database starts empty, with no species, and the ids below rely on that. To begin again, stop the server and remove the database's folder, which server.log names.

### Log a survey
A survey needs a region, a site in it, and a species. This one has two sightings of that species.

```sh
api() { route=$1; shift; curl -s "127.0.0.1:8080$route" -H "Authorization: Bearer $ADMIN_TOKEN" "$@"; echo; }

api /regions --json '{"name": "Northern Banks"}'
api /sites --json '{"name": "The Wall", "region_id": 1}'
api /species --json '{"name": "Acropora ficta",
  "ranges": [{"region_id": 1, "min_depth_m": 0, "max_depth_m": 30}]}'
api /surveys --json '{"site_id": 1, "surveyed_on": "2019-06-14", "sightings": [
  {"name": "Acropora ficta", "depth_m": 4.5, "colonies": 7},
  {"name": "acropora ficta", "depth_m": 12, "colonies": 3}]}'
```

### Split a species
Ficta becomes a shallow species, alta, and a deep one, ima. Only alta fits the sighting at 4.5 m, so that one is reassigned. Both fit the one at 12 m, so it's undecided.

```sh
api /revisions --json '{"kind": "split", "reference": "Okoro 2027", "retired_ids": [1], "successors": [
  {"name": "Acropora alta", "ranges": [{"region_id": 1, "min_depth_m": 0, "max_depth_m": 15}]},
  {"name": "Acropora ima", "ranges": [{"region_id": 1, "min_depth_m": 10, "max_depth_m": 30}]}]}'
# {"id":1,"successor_ids":[2,3],"reassigned":1,"undecided":1}

api /sites/1/species      # There are 7 colonies of alta, and 3 that are alta or ima.
api /regions/1/checklist  # It lists alta and ima, each formerly ficta.
```

### Review what's left
A reviewer decides the undecided sighting, and corrects the other's depth. Each request gives the `version` of the sighting that they saw.

```sh
api /reviews              # It lists sighting 2, at version 2.
api /sightings/2/decision --json '{"species_id": 3, "version": 2, "note": "Branch tips in the photo"}'
api /sightings/2          # It's ima now, and is still written as "acropora ficta".
api /sightings/1/depth --json '{"depth_m": 25, "version": 2, "note": "Misread slate"}'
api /sightings/1          # It's ima at 25 m, and is still written as 4.5 m.
```

When you're done, `kill $!` stops the server.

### Deploy it
`stet release` writes a build to out/. That needs `ADMIN_TOKEN` and `DATABASE_URL`, and also reads `HOST`, `PORT` and `HOSTS`. Several copies can share a database.

## Routes
The roles are diver, reviewer, taxonomist and admin, and each may do all that those before it may. Every route needs a bearer token, except `GET /healthz`.

| Route | Role | What it does |
|-|-|-|
| `POST /accounts` | admin | Adds an account with a `name` and a `role` |
| `POST /accounts/:id/token` | admin | Returns a new token, which ends the last one. Account 1's only token is `ADMIN_TOKEN`, so change that setting instead |
| `POST /regions`, `/sites`, `/species` | taxonomist | Adds one, as above, and returns its `id` |
| `POST /revisions` | taxonomist | Records a `split` (one species into several), a `lump` (several into one) or a `redescription` (a new name or ranges for one). Returns how many sightings were `reassigned` and left `undecided` |
| `POST /revisions/:id/withdrawal` | taxonomist | Takes a revision back, with a `reason`. Returns how many of the sightings that changed are now `firm` and `undecided` |
| `GET /accounts` | reviewer | Lists each account's `id`, `name` and `role`, in the order of the ids |
| `GET /reviews?site_id=` | reviewer | Lists the undecided sightings, with their candidates and whether each fits |
| `POST /sightings/:id/decision` | reviewer | Makes a sighting firm. `version` is the one that the reviewer saw. `"overrule": true` allows a current species that isn't a candidate, or changes a firm sighting |
| `POST /sightings/:id/depth` | reviewer | Corrects a sighting's `depth_m`, with a `version` and a `note` as in a decision |
| `POST /surveys` | diver | Logs a survey, whose names may be retired or withdrawn ones |
| `GET /surveys/:id` | diver | Shows a survey, with each sighting as written and as it's identified now |
| `GET /sightings/:id` | diver | Shows a sighting, with every identification that it has had |
| `GET /sites/:id/species` | diver | Shows the site's species list, in `firm` and `undecided` |
| `GET /regions/:id/checklist` | diver | Shows the field checklist: current species, their depths and former names |
| `GET /regions`, `/sites?region_id=`, `/species?name=&is_current=`, `/species/:id`, `/surveys?site_id=`, `/revisions` | diver | Shows the rest of the records |

Filters are optional. A list has up to 100 `items`, and `?limit=` asks for fewer. A `limit` that isn't from 1 to 100 gets 400. If there are more items, the list has a `next`, which goes in `?after=` to get them.

Send an `idempotency-key` header to make a write safe to retry for a day. A key that the account has used for a different request gets 409 `key_reused`.

A refusal is `{"error": …}`, often with a `code` and the `field` at fault.

## The finer rules
NOTES.md has the rules that must always hold, the smaller ones that aren't here, and the limits.

### When a successor keeps a name
When a revision gives a successor a name that an earlier species had, the name keeps its earlier sense on surveys dated up to and including the day after the revision's day (UTC). Those sightings go through the ranges like any others. The new sense begins with surveys dated two days after the revision's, so on 3 March for a split that's entered on 1 March. This holds for splits, lumps and redescriptions, and for a retired name that's brought back. A name that no species had before can be used at once, and so can one that only withdrawn species have had.

A date can't say which checklist a diver carried. One who still uses an old checklist after that is taken to mean the new species, firmly and whatever the depth, and a reviewer can overrule it.

### Withdrawing a revision
A withdrawal makes the species that a revision retired current again, under their own ids, and marks its successors `withdrawn`. Checklists then read as if it had never been entered, though `GET /revisions` still lists it, with its `withdrawal`. It's refused with `already_withdrawn`, or with `depended_on` while a later revision stands that retired one of the successors or reused a retired species' name. The message gives the latest of those, which has to be withdrawn first.

Each sighting that has a successor as its species or as a candidate gets one new entry in its history, with a `withdrawn_revision_id`.
- If the revision moved it there, and no reviewer has decided it since, it ends as if the revision had never been entered. It may be firm again outside its species' ranges.
- Any other, such as one that was logged or decided as a successor, is firm only if exactly one restored species fits and no other candidate remains. Otherwise it goes to the reviewers.

A withdrawal is final. The revision can be entered afresh, with new ids for its successors, but **that doesn't bring back reviewers' decisions** for the withdrawn ones. Those stay in the history, and the sightings go by the ranges again.

Divers may still carry the withdrawn checklist. A successor that took over an earlier species' name has it on surveys dated from two days after the revision's day through the day after the withdrawal's (UTC), and on no others. A name that only withdrawn species have had is still accepted, and outside such dates means the first of them that hasn't lost it.

They lose it for good when a revision gives it to a successor, as one that's entered afresh does. It's then like a name that no species had before, and means that successor at once, on a survey of any date. **Sightings that were logged before that stay as they are,** so after a split of the wrong species, they may be firm as that species. They don't go to the reviewers, but a reviewer can overrule them. This is the one exception to the rule that a survey ends the same whether it's entered before or after a revision.

### Correcting a depth
A reviewer's correction becomes the sighting's `depth_m`, and the diver's stays as `written_depth_m`. It adds one entry to the history, with the reviewer's `note`, `old_depth_m` and `new_depth_m`. It's refused with `stale` if the `version` isn't the sighting's, and otherwise with `same_depth` if it would change nothing.

**A correction can change the identification,** since revisions may have gone by the wrong depth. In that same entry, the sighting becomes what it would be if it had always had the new one. So one that the split below made alta at 4.5 m is ima at 25 m, and goes to the reviewers at 12 m. That starts from the species that the diver or a reviewer last chose, which stays firm at any depth while it's current. To change a decision that the wrong depth misled, overrule it. A correction isn't a decision, and later revisions and withdrawals go by the new depth.

### A survey's date
A survey is dated from 1800-01-01 through tomorrow (UTC), or gets 422 `bad_date`. **A wrong date inside those limits can't be corrected,** though it decides what a kept name means.

### Replacing a token
The old token stops working at once, without waiting for a revision or a withdrawal, unless 14 writes are already running or waiting on that server (see NOTES.md). A write that's still waiting its turn with the old token saves nothing, and gets 401 when its turn comes, or the usual 503 if its time runs out first. **One that's already under way finishes,** so a revision that had its turn is saved, and has to be withdrawn if it's unwanted. An idempotency key belongs to the account, so a write can safely be sent again with the new token.

## Upgrading
- **Stop the old copies first,** since they read names differently and don't stop a replaced token's writes. Those from before corrected depths won't start on the new tables.
- A token that an early release handed out for account 1 stops working.
- Stored sightings stay as they are, even where a kept name was given its new sense a day sooner than it would be now. Stored records also keep a date, a blank text or a name's spacing that would now be refused or tidied.
- Coming from the first release, the first start checks the stored sightings against the database's rules below, and stops if one breaks them. That took 30 seconds for a million.

## How sure it is

### What's proved
The proofs are of the functions that decide these things. No proof sees what a SQL statement finds or saves, the JSON that's read and sent, or which error a refusal is sent as. Nor is it proved that a valid request is carried out.

**Revisions**
- A revision makes a sighting firm just when exactly one successor fits its region and depth and no other candidate remains, and then as that successor. It leaves other species' sightings alone.
- It never rules out a successor that fits or a candidate that it didn't retire, and offers nothing but those candidates and its own successors. If no successor fits, it keeps them all.

**Withdrawals**
- Withdrawing a revision puts a sighting that it moved back as it was. If one unrelated revision came in between, the sighting ends as that one alone would have left it.
- Any other sighting is treated as in a revision from the successors to the restored species, so the two rules for revisions hold for it too.
- Finding which sightings the revision moved, and what they were before, isn't proved. Nor is what a withdrawal does to a sighting whose depth has been corrected.
- A withdrawal restores no species until its check for dependent revisions has passed. The check itself isn't proved.

**Surveys and their names**
- A survey's names, depths and counts are sent to be saved exactly as the diver gave them, and never with a date before 1800.
- The survey is then handed on to catch up with any revisions and withdrawals that it missed. The catching up isn't proved.
- If every species of some name had been withdrawn before a revision gave it to another, they have lost it. It's never read as one of those, on any date.
- Of the rest, the name means the last that had been given it by two days before the survey's day, and hadn't been withdrawn by then. If there's none, it means the first of them.
- So on a survey dated up to tomorrow (UTC), no revision or withdrawal from today on changes what a known name means, except a revision by which withdrawn species lose it.

**Decisions and corrections**
- A decision is refused if its version isn't the sighting's. Unless it overrules, it's also refused if its species is neither the sighting's own nor a candidate.
- What a decision sends to be saved is the reviewer's choice, for that sighting alone.
- A correction is refused as stale if its version isn't the sighting's. Otherwise it's refused if the sighting already has that depth.
- A correction that succeeds sends one change to be saved, for that sighting alone. It has the old depth, the new one, the note, and an identification that's worked out afresh from the new depth. That working out isn't proved.

**Taking turns**
- A survey, a decision, a correction and a withdrawal each ask for the lock that revisions take, before they look up the names, the sighting or the dependent revisions that they go by.

**What's shown**
- A sighting is shown with the name, depth and count that the diver gave, and with the depth that it has now. A firm one has its own species, and an undecided one has its own candidates and no species.
- Given a site's totals for each identification, its list has one line for each, with that identification's species, their names and its totals. Each line is under `firm` or `undecided` as it should be, and the two parts add up to the whole.

### What the database checks
It checks these at every commit, whichever route or program writes. None of this is proved. A write that breaks a rule saves nothing, and tests send such writes directly.
- A sighting's written name, depth and count never change, and nor does its history.
- Nothing of a survey is deleted, and its sightings add up to the total that was logged.
- A sighting is what the last entry of its history says, and that history has no gaps.
- A sighting's depth is its last correction's, or else the diver's. Each correction has a note, and begins from the depth before it.
- No sighting is left under a retired or withdrawn species, or with one as a candidate.
- A sighting goes through revisions and withdrawals in their order.
- Each reassignment, and each list of candidates, is what the saved ranges, region and depth give. The database works that out for itself.
- It does the same for a withdrawal, where it also finds for itself whether the revision moved the sighting, and from what.
- After a correction, and after any withdrawal that changes a corrected sighting, the identification is what the last chosen species and the corrected depth give. The database works that out for itself too.
- A revision, a withdrawal, a species' name and ranges, and a site's region can't be rewritten or added to.
- A retired species stays so unless that revision is withdrawn. A name passes to no other species until its bearer is retired or withdrawn.
- A withdrawal restores just the species that its revision retired, and withdraws all of its successors for good. No standing revision depends on it.
- A revision or a withdrawal is recorded under a taxonomist or an admin, and a decision or a correction under a reviewer or above.

### What's only tested
- The caller is who they say, and has the route's role.
- A replaced token's waiting writes are refused, and replacing it doesn't wait.
- A valid request is accepted, and a refusal gets the right error. That includes which revision `depended_on` names.
- A survey that's dated after tomorrow is refused.
- The right spellings count as the same name, and the SQL finds a name's species for a sighting's first entry.
- A decision or a correction is recorded under the reviewer who sent it.
- The SQL reads back a sighting's depths and history, adds up a site's totals, and fills the checklists and the review queue.
- A candidate's `fits` is right, and so are a revision's or a withdrawal's counts.
- A revision or a withdrawal gets its day in UTC, and only once earlier writes are done.
- A survey ends the same whether it's entered before or after a revision or a withdrawal, apart from the exception for a lost name.
- A withdrawn revision leaves no mark after any longer mix of revisions, decisions and withdrawals.
- A corrected sighting ends as if it had always had its depth.
- The rules hold through retries, races and crashes.

The tests compare the server with a plain model on generated histories, with late surveys, kept names, withdrawals, overrulings, corrected depths and stale versions. The scripts test/largest.py, test/largest_withdrawals.py and test/largest_corrections.py race two real copies and send requests at the limits. The script test/races.py checks the dates of racing writes, and slow/widespread.py shows species with very many ranges.

By hand, a split of a million sightings took 65 seconds, about 20 of them in the database's checks. Withdrawing such a split took about a fifth longer than entering it.
