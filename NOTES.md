# Notes

## Open questions about the spec
- **What if no successor fits?** The sighting goes to the reviewers with every successor as a candidate. That holds for a lump too, though it has only one.
- **What if a successor keeps the old name?** It's a new species with the same name. A name on a survey means the species that had it when the survey's day began (UTC), so a diver who uses an old checklist after that day is taken to mean the new species.
- **Can a survey or a revision be taken back?** No. A wrong identification is corrected by a reviewer, and a wrong revision by another one. Nothing corrects a mistyped count or depth, or a survey that was sent twice without an idempotency key.
- **Where does the made-up species list come from?** A taxonomist enters it. The database starts empty.

## Rules that must always hold
1. The name that I wrote on my slate is kept, exactly as I wrote it.
2. A sighting is reassigned automatically only when exactly one successor fits its region and depth.
3. The number of colonies that I counted on a survey never changes with a renaming.
4. A clear case is reassigned, and every other reaches the reviewers. No sighting is left under a retired species, even if its survey arrives during or after the revision.
5. A site's species list counts each colony once, and never shows an undecided one as firm.
6. Only a taxonomist changes the species list, and only a reviewer or above decides a sighting. Nobody's decision is overwritten by someone who hadn't seen it.

## Other rules
