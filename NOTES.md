# Notes

## Rules that must always hold
1. The name and the depth that a diver wrote on their slate are kept, exactly as they wrote them.
2. A sighting is reassigned automatically only when exactly one successor fits its region and depth. A clear case is reassigned, and every other reaches the reviewers. No sighting is left under a retired or withdrawn species, or with one as a candidate, whenever its survey arrives.
3. The number of colonies that a diver counted on a survey never changes with a renaming, a withdrawal or a corrected depth.
4. A site's species list counts each colony once, and never shows an undecided one as firm.
5. Only an admin adds an account or hands out a token, only a taxonomist or above changes the species list, and only a reviewer or above decides a sighting or corrects its depth. Nobody's decision is overwritten by someone who hadn't seen it.
6. A sighting's history is complete, and ends with what it is now. It has every correction of its depth, with who made it and why. Neither that history nor the ranges and revisions that it was judged by are ever rewritten, so a withdrawn revision is listed as it was entered.
7. A survey that could have been logged before a revision or a withdrawal ends with the same identifications, whichever of the two is entered first. The one exception is a lost name: once a revision gives out a name that only withdrawn species have had, no survey that's logged afterward reads it as one of them.
8. Unless a diver or a reviewer chose one of its successors, a withdrawn revision leaves no mark on how any sighting is identified. Undoing a reassignment isn't one under rule 2, so a sighting can be firm again outside its species' ranges.
9. A corrected depth is the sighting's depth in every rule here. The sighting is identified as if it had always had that depth, starting from the species that its diver or a reviewer last chose. A correction is never such a choice, and changes no other sighting.
10. After a token is replaced, no write that was still waiting with it is saved.

## Other rules

### Names and other texts
- Names match whatever their case or spacing, so a no-break space counts as a space. Invisible characters, such as a soft hyphen, are ignored, and a name needs a visible one.
- A new species, successor, region or site is stored with no spaces around its name, and one plain space for each run of any kind of space, tab or line break inside it. Invisible characters are dropped only where they aren't part of a word. A name's length is counted before that.
- No two current species share a name. Only a revision can give a retired or withdrawn one to another species. If an earlier release stored two at once that differ only in a kind of space or an invisible character, the name means the plainly written one, or else the one that it already meant, or else the older. The other is found by its id.
- A note, a revision's reference, a withdrawal's reason and an account's name each need a visible character, and are kept with their spaces.

### Surveys
- A survey may have no sightings. One with a name that no species ever had is refused whole.
- A name that means a current species on the survey's day is firm as the diver gave it, even outside the species' ranges. Ranges only decide revisions and checklists.
- A survey with retired or withdrawn names, or with kept ones in their earlier sense (see README.md), goes through each revision and withdrawal since, in order. Its history leaves out a withdrawn revision, and has the withdrawal only where the diver's name led to one of the successors.
- A survey that's dated before a name was coined gets the first species of that name that hasn't lost it (rule 7).

### Revisions and withdrawals
- Every successor is a new species with a new id. To lump one species into another, retire both and give the successor the name that stays.
- A range includes both of its depths, so a sighting where two successors' ranges meet is undecided. Depths are in meters, to one decimal place.
- If no successor fits, the sighting goes to the reviewers with all of them as candidates. That holds for a lump too, though it has only one. Candidates are listed in the order of their ids.
- A later revision replaces an undecided sighting's retired candidates. It settles the sighting only if it retires all of them, and exactly one successor fits.
- A revision dates from when it's entered, and not from its paper. That's after any wait for other writes, so one that waits past midnight (UTC) belongs to the new day, which rule 7 needs. A withdrawal and each entry of a history are dated in the same way.
- Revisions and withdrawals are numbered together, so the revisions' ids skip one at each withdrawal.
- A withdrawal also goes by the restored species' ranges (see README.md) where a diver or a reviewer chose a later species, whose own withdrawal led back to these successors.
- A withdrawn species has a null `retired_by`, is listed with `is_current=false`, and is refused with `retired_species`. It's shown with its name and found by `GET /species?name=`, even if it has lost that name.

### Decisions and corrections
- A reviewer's decision lasts until its species is retired or withdrawn. The sighting is then treated like any other. Withdrawing the revision that retired the species brings the decision back, unless there has been another since.
- A correction leaves the history's earlier entries as the old depth made them. So a withdrawal may change a corrected sighting whose history doesn't have that revision.

## Limits

### What can't be put right
- Nothing takes back a survey, or moves it from the wrong site. Nothing corrects a mistyped count, or a survey that was sent twice without an idempotency key, or more than a day apart. Those colonies stay in the site's totals.
- Regions and sites can't be edited, and nor can an account's role. So a site stays in the wrong region, though revisions go by its region.
- Widening a range doesn't reopen what the narrow one settled. If a split made a sighting firm as one successor, it stays so when another is redescribed to fit it too, and no reviewer sees it. An old survey that arrives afterward ends the same way. Withdrawing the split and entering it afresh mends that, but loses its reviewers' decisions.
- Adding a region to a species takes a redescription, which retires it. So a sighting that a diver or a reviewer made firm outside its ranges goes to the reviewers, in any region.

### Time and size
- Surveys, decisions, corrections and new species wait while a revision or a withdrawal runs. After 30 seconds they get 503 and save nothing. A revision or a withdrawal has 10 minutes.
- Reads may wait too, when 14 writes on one server are running or waiting behind a long revision. A larger `SQL_POOL` raises the 14, as it does for replacing a token.
- A write whose token is replaced gets 503 instead of 401 if it spent several seconds before it started, as in sending its body.
- A survey has 30 seconds, however late it is. One whose 1,000 sightings each missed 100 revisions or withdrawals takes about half of that. If the time ends during its commit, the 503 says that it may have been saved.
- A survey whose 1,000 sightings each have about 900 candidates may be too large. Reading it can get 500 for its CPU time or 507 for its memory, and logging one can run out of its 30 seconds.
- A request has at most 1 MiB. A name has 200 characters, an account's 100, and a note, a reference or a withdrawal's reason 2,000. A survey has 1,000 sightings, each of 1 to 1,000,000 colonies at 0 to 11,000 m. A species has 1 to 1,000 ranges, and a revision up to 100 species on each side.
