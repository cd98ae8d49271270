# Reviews

## 2027-01-07, at c5a5669 (corrected depths)
**I found no bug.**

### What I tried, on the built program
- 372 random histories of 70 steps, against a model of my own: splits, lumps, redescriptions, kept and reused names, withdrawals, late surveys, changes of day, decisions and about 16,000 corrections. Sightings, counts, site lists, the review queue and checklists all agreed.
- The edges of depths, versions, ids, dates, notes, names and paging. A diver and a stranger making a correction, and a key reused for another request. The server and the database in UTC+14.
- Two copies, with corrections, surveys and reads racing 319 splits and their withdrawals. Twelve corrections at once with one version, and with one key. Writes that waited over 30 seconds, a copy killed during a withdrawal, and dropped database connections. Nothing was lost, doubled or seen half done.
- A database that the first release and then the last one had written, which I upgraded, corrected and withdrew from.
- Size: with 800 species, 60 regions and 400,000 sightings, a correction took at most 0.02 s, and a revision or a withdrawal 8 s. Sightings with 892 candidates and a checklist of 600,000 ranges also worked.

### For the owner to decide
These follow the tickets, README.md or NOTES.md, but could hurt a user. The worst is first. Each has one region, Acropora ficta (0 to 30 m) and Porites una (0 to 20 m). "The split" is ficta into Acropora alta (0 to 15 m) and Acropora ima (10 to 30 m).

1. **After a split of the wrong species is put right, its new names still lead to the wrong species.** Enter the split with una's id by mistake, withdraw it, and enter it with ficta's. Then log "Acropora ima" at 18 m, dated today, tomorrow or in 2019. It's firm as *Porites una*, and no reviewer sees it, though ima is on the checklist and fits. That's the rule for a name that's brought back, so it lasts for any survey dated up to the day after the right split. Should such a sighting go to the reviewers, or mean the current ima?
2. **A decision that a wrong depth misled stays firm, with no warning.** After the split, decide a 12 m sighting as alta, and correct it to 25 m. It's still firm as alta, 10 m below alta's range. The reply is a plain 204, and the review queue doesn't list it. Without the decision it would be ima. This is the open question in NOTES.md.
3. **Mending a typo in a split loses its reviewers' work.** Decide a 12 m sighting as ima, withdraw the split, and enter it afresh. The sighting is undecided again, and the decision is only in its history.
4. **A wrong count or a repeated survey can't be mended.** A survey of 700 colonies, sent twice without an idempotency key, added 1,400 to its site for good. Nor is there a route to move a survey from the wrong site, or a site from the wrong region, though revisions go by the region.
5. **A diver with an old checklist is believed at any depth.** Split una into una (0 to 10 m) and another species (10 to 30 m). On a survey dated two days later, "Porites una" at 25 m is firm as the new una, and no reviewer sees it.
6. **A correction needn't say why.** A note of one space, or of one invisible character, gets 204. The ticket has the note as in a decision, but also wants every correction to have its reason. A withdrawal's reason needs a visible character.

## 2027-01-07, at 9e8baa0 (a second look, where the first didn't)
**I found no bug.**

### What I tried, on the built program
- Every route with every role and as a stranger. Replaced tokens, a changed `ADMIN_TOKEN`, `HOSTS`, one idempotency key from two callers, malformed JSON, names in other scripts, and README.md's example.
- Rules 9, 10 and 12 with no model, on 97 random histories in three regions. I compared a survey that was logged early with the same one logged last, a corrected depth with one that was logged rightly, and the sightings and checklists with those of a history that never had the withdrawn revisions.
- An upgrade straight from each of the first four releases, with two copies starting at once. The same comparisons then held, and a lump of look-alike names could be withdrawn and entered afresh.
- 40,000 small surveys from 24 callers, with 3,000 sites, 150 regions and 1,500 species. None waited a second. Splitting 241,000 sightings took 28 s into 3 species and up to 99 s into 20. That database also worked after `pg_dump` and `pg_restore`.
- A client that gives up on a withdrawal and retries with its key, a copy that's stopped during a split, revisions that wait over a minute, and 40 surveys that time out behind one. Nothing was lost or doubled.
- The largest splits, one after another. After nine into 100 each, 1,000 sightings had about 900 candidates apiece. Reading their survey then got 500 for its CPU time, and logging another like it ran out of its 30 seconds. At about 800 it could still be read. I don't count that, since no real species list comes near it.

### For the owner to decide
These are beside the six above, and the worst is first. Ficta and "the split" are as they are there.

1. **Widening a range doesn't reopen what the narrow one settled.** Log ficta at 12 m, enter the split with ima as 20 to 30 m, and redescribe ima as 10 to 30 m. The sighting stays firm as alta, though both now fit, and no reviewer sees it. So does an old survey that arrives afterward. That follows the rule that revisions apply in order. Withdrawing the split would mend it, but loses its reviewers' decisions. Should a redescription look again at its sister species' sightings?
2. **Replacing a leaked token doesn't stop a taxonomist at once.** While a taxonomist's split was running, for 99 s, `POST /accounts/:id/token` for that account waited 30 s and got 503, and the old token still worked. NOTES.md doesn't list that among the waits. And a revision that was waiting its turn was saved 30 s after its token had been replaced, when that token already got 401 elsewhere.
3. **Nothing says whose an account is.** A history has only a `reviewer_id`, a survey a `diver_id` and a revision a `taxonomist_id`, and no route shows an account's name or lists the accounts. So it takes SQL to learn who made a correction, or which id's token to replace when someone leaves.
4. **Adding a region to a species undoes decisions elsewhere.** After the split, decide a 40 m sighting as ima. Redescribe ima with the same name and range, and a second region, which is the only way to add one. The sighting is undecided again, with the new ima as its only candidate. That's the rule that a decision lasts until its species is retired.
5. **A mistyped year is accepted for good.** A survey dated 0219-06-14 gets 201, and that date can show as `last_seen_on` in its site's list. No route corrects a date, though it also decides what a kept name means.
