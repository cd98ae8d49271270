# Reviews

## 2027-01-07, at c5a5669 (corrected depths)
**I found no bug.**

### What I tried, on the built program
- 372 random histories of 70 steps, against a model of my own: splits, lumps, redescriptions, kept and reused names, withdrawals, late surveys, changes of day, decisions and about 16,000 corrections. Sightings, counts, site lists, the review queue and checklists all agreed.
- The edges of depths, versions, ids, dates, notes, names and paging. A diver and a stranger making a correction, and a key reused for another request. The server and the database in UTC+14.
- Two copies, with corrections, surveys and reads racing 319 splits and their withdrawals. Twelve corrections at once with one version, and with one key. Writes that waited over 30 seconds, a copy killed during a withdrawal, and dropped database connections. Nothing was lost, doubled or seen half done.
- A database that the first release and then the last one had written, which I upgraded, corrected and withdrew from.
- Size: with 800 species, 60 regions and 400,000 sightings, a correction took at most 0.02 s, and a revision or a withdrawal 8 s. Sightings with 892 candidates and a checklist of 600,000 ranges also worked.

### For the owner to decide
These follow the tickets, README.md or NOTES.md, but could hurt a user. The worst is first. Each has one region, Acropora ficta (0 to 30 m) and Porites una (0 to 20 m). "The split" is ficta into Acropora alta (0 to 15 m) and Acropora ima (10 to 30 m).

1. **After a split of the wrong species is put right, its new names still lead to the wrong species.** Enter the split with una's id by mistake, withdraw it, and enter it with ficta's. Then log "Acropora ima" at 18 m, dated today, tomorrow or in 2019. It's firm as *Porites una*, and no reviewer sees it, though ima is on the checklist and fits. That's the rule for a name that's brought back, so it lasts for any survey dated up to the day after the right split. Should such a sighting go to the reviewers, or mean the current ima?
2. **A decision that a wrong depth misled stays firm, with no warning.** After the split, decide a 12 m sighting as alta, and correct it to 25 m. It's still firm as alta, 10 m below alta's range. The reply is a plain 204, and the review queue doesn't list it. Without the decision it would be ima. This is the open question in NOTES.md.
3. **Mending a typo in a split loses its reviewers' work.** Decide a 12 m sighting as ima, withdraw the split, and enter it afresh. The sighting is undecided again, and the decision is only in its history.
4. **A wrong count or a repeated survey can't be mended.** A survey of 700 colonies, sent twice without an idempotency key, added 1,400 to its site for good. Nor is there a route to move a survey from the wrong site, or a site from the wrong region, though revisions go by the region.
5. **A diver with an old checklist is believed at any depth.** Split una into una (0 to 10 m) and another species (10 to 30 m). On a survey dated two days later, "Porites una" at 25 m is firm as the new una, and no reviewer sees it.
6. **A correction needn't say why.** A note of one space, or of one invisible character, gets 204. The ticket has the note as in a decision, but also wants every correction to have its reason. A withdrawal's reason needs a visible character.
