# Notes

## Open questions about the spec
None.

## Rules that must always hold
1. The name and the depth that I wrote on my slate are kept, exactly as I wrote them.
2. A sighting is reassigned automatically only when exactly one successor fits its region and depth.
3. The number of colonies that I counted on a survey never changes with a renaming, a withdrawal or a corrected depth.
4. A clear case is reassigned, and every other reaches the reviewers. No sighting is left under a retired or withdrawn species, or with one as a candidate, whenever its survey arrives.
5. A site's species list counts each colony once, and never shows an undecided one as firm.
6. Only a taxonomist changes the species list, and only a reviewer or above decides a sighting or corrects its depth. Nobody's decision is overwritten by someone who hadn't seen it.
7. A sighting's history is complete, and ends with what it is now. Neither that history nor the ranges and revisions that it was judged by are ever rewritten. A withdrawn revision is still listed as it was entered.
8. Only an admin adds an account or hands out a token.
9. A survey that could have been logged before a revision or a withdrawal ends with the same identifications, whichever of the two is entered first. The one exception is a name that the revision takes from withdrawn species (rule 13).
10. Unless a diver or a reviewer chose one of its successors, a withdrawn revision leaves no mark on how any sighting is identified. Undoing a reassignment isn't one under rule 2, so a sighting can be firm again outside its species' ranges.
11. Every correction of a depth is in the sighting's history, with who made it and why. It changes no other sighting.
12. A corrected depth is the sighting's depth in every rule here. The sighting is identified as if it had always had that depth, starting from the species that its diver or a reviewer last chose. A correction is never such a choice.
13. Once a revision gives out a name that only withdrawn species have had, no survey that's logged afterward reads it as one of them.
14. After a token is replaced, no write that was still waiting with it is saved.

## Other rules
- The species list starts empty, and a taxonomist enters it.
- If no successor fits, the sighting goes to the reviewers with all of them as candidates. That holds for a lump too, though it has only one.
- A range includes both of its depths, so a sighting where two successors' ranges meet is undecided. Depths are in meters, to one decimal place.
- Names match whatever their case or spacing, so a no-break space counts as a space. Invisible characters, such as a soft hyphen, are ignored, and a name needs a visible one. A survey with a name that no species ever had is refused whole.
- A new species, successor, region or site is stored with no spaces around its name, and one plain space for each run of any kind of space, tab or line break inside it. Invisible characters are dropped only where they aren't part of a word. A name's length is counted before that.
- A note, a revision's reference, a withdrawal's reason and an account's name each need a visible character, and are kept with their spaces.
- A name that means a current species on the survey's day is firm as the diver gave it, even outside the species' ranges. Ranges only decide revisions and checklists.
- A survey with retired or withdrawn names, or with kept ones in their earlier sense (see README.md), goes through each revision and withdrawal since, in order. Its history leaves out a withdrawn revision, and has the withdrawal only where the diver's name led to one of the successors. One dated before a name was coined gets the first species of that name that hasn't lost it (rule 13).
- A withdrawn species that has lost its name is still shown with it, and is still found by `GET /species?name=`.
- A revision dates from when it's entered, and not from its paper. That's after any wait for other writes, so one that waits past midnight (UTC) belongs to the new day, which rule 9 needs. A withdrawal and each entry of a history are dated in the same way.
- A survey may have no sightings.
- A later revision replaces an undecided sighting's retired candidates. It settles the sighting only if it retires all of them, and exactly one successor fits.
- A reviewer's decision lasts until its species is retired or withdrawn. The sighting is then treated like any other. Withdrawing the revision that retired the species brings the decision back, unless there has been another since.
- A withdrawal also goes by the restored species' ranges (see README.md) where a diver or a reviewer chose a later species, whose own withdrawal led back to these successors.
- A correction adds one entry to the history, which also has the identification that results. Earlier entries stay as the old depth made them, so a withdrawal may change a corrected sighting whose history doesn't have that revision.
- A withdrawn species has a null `retired_by`, is listed with `is_current=false`, and is refused with `retired_species`.
- Candidates are listed in the order of their ids.
- Revisions and withdrawals are numbered together, so the revisions' ids skip one at each withdrawal.
- Every successor is a new species with a new id. To lump one species into another, retire both and give the successor the name that stays.
- No two current species share a name. Only a revision can give a retired or withdrawn one to another species. If an earlier release stored two at once that differ only in a kind of space or an invisible character, the name means the plainly written one, or else the one that it already meant, or else the older. The other is found by its id.
- Stored records keep a date, a blank text or a name's spacing that would now be refused or tidied.
- Regions and sites can't be edited, and nor can an account's role.

### Limits
- Nothing takes back a survey. A wrong identification or depth is corrected by a reviewer, and a wrong revision is withdrawn. Nothing corrects a mistyped count, or a survey that was sent twice without an idempotency key, or more than a day apart. Those colonies stay in the site's totals.
- Surveys, decisions, corrections and new species wait while a revision or a withdrawal runs. After 30 seconds they get 503 and save nothing. A revision or a withdrawal has 10 minutes.
- A waiting write whose token is replaced gets its 401 when its turn comes. It gets 503 instead if its time runs out first, or if it spent several seconds before it started, as in sending its body.
- Reads and the replacing of a token may wait too, when 14 writes on one server are running or waiting behind a long revision. A larger `SQL_POOL` raises the 14.
- A survey has 30 seconds, however late it is. One whose 1,000 sightings each missed 100 revisions or withdrawals takes about half of that. If the time ends during its commit, the 503 says that it may have been saved.
- A request has at most 1 MiB. A name has 200 characters, an account's 100, and a note, a reference or a withdrawal's reason 2,000. A survey has 1,000 sightings, each of 1 to 1,000,000 colonies at 0 to 11,000 m. A species has 1 to 1,000 ranges, and a revision up to 100 species on each side.
