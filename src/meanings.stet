// Which species a name means on a survey's day. A revision can pass a name on to a successor, and
// its withdrawal passes the name back, so one name can have had several bearers.
import sql { Row }
import time { Date }
import server/db { Tx }
import ./access
import ./survey_days

// ## The rule

// A species that has or had some name. `since` is the UTC day of the revision that introduced it,
// and `until` is that of the revision's withdrawal. Their ids give the order of all such changes.
pub data Bearer is Row {
  species_id: Int,
  since: Date?,
  until: Date? = none,
  introduced_by: Int? = none,
  withdrawn_by: Int? = none,
}

fn Bearer.has_the_name_on(self, day: Date) -> Bool {
  has_begun = @since is none or @since is some(since) and time.days_between(since, day) >= 2
  has_ended = @until is some(until) and time.days_between(until, day) >= 2
  has_begun and not has_ended
}

spec fn is_passed_over(bearer: Bearer, day: Date) -> Bool {
  (bearer.since is some(since) and day.day_number() <= since.day_number() + 1)
    or (bearer.until is some(until) and day.day_number() > until.day_number() + 1)
}

// Whether every earlier bearer had been withdrawn by the time that this one was given the name.
pub spec fn is_fresh_start(bearers: [Bearer], at: Int) -> Bool {
  0 <= at < bearers.size and every i in 0..at {
    bearers[i].withdrawn_by is some(withdrawal)
      and bearers[at].introduced_by is some(revision)
      and withdrawal < revision
  }
}

pub spec fn is_last_fresh_start(bearers: [Bearer], at: Int) -> Bool {
  is_fresh_start(bearers, at)
    and every later in at + 1..bearers.size { not is_fresh_start(bearers, later) }
}

fn Bearer.was_withdrawn_before(self, later: Bearer) -> Bool {
  @withdrawn_by is some(withdrawal)
    and later.introduced_by is some(revision)
    and withdrawal < revision
}

// A revision that gives out a name which only withdrawn species have had takes it from them for
// good. Returns the place of the first bearer that hasn't lost it in that way.
fn first_keeper(bearers: [Bearer]) -> Size? {
  claim (result is none) == bearers.is_empty()
  claim if result is some(at) { is_last_fresh_start(bearers, at) }

  for at, bearer in reverse bearers {
    if bearers[..at].all(earlier => earlier.was_withdrawn_before(bearer)) { return at }
  }

  none
}

// Returns the species that a diver meant by a name on `day`, given its bearers from first to last.
// On a revision's own day and the next that's still the older one, since east of UTC even a dive on
// the next may have come first. A withdrawal takes as long to count. The first keeper has the name
// whenever no other does, even if it has been withdrawn.
pub fn meaning(bearers: [Bearer], day: Date) -> Int? {
  claim (result is none) == bearers.is_empty()

  // On no day is it read as a withdrawn species that a revision has taken it from.
  claim every start in 0..bearers.size {
    if is_fresh_start(bearers, start) {
      any i in start..bearers.size { result == bearers[i].species_id }
    }
  }

  claim every start in 0..bearers.size {
    every i in start..bearers.size {
      if is_last_fresh_start(bearers, start)
          and (i == start or not is_passed_over(bearers[i], day))
          and every later in bearers[i + 1..] { is_passed_over(later, day) } {
        result == bearers[i].species_id
      }
    }
  }

  keepers = bearers[try first_keeper(bearers)..]
  (keepers.last_where(bearer => bearer.has_the_name_on(day)) else keepers[0]).species_id
}

// ## Looking names up

data Keyed is Row { name_key: Text, bearer: Bearer }

// Returns the species that each of these names' keys meant on `day`, which may since have been
// retired or withdrawn. Unknown names are left out.
pub fn look_up(edit tx: Tx, keys: [Text], day: Date) -> Map<Text, Int> {
  rows = tx.all<Keyed>("""
    select name_key, species.id as species_id, (revision.made_at at time zone 'UTC')::date as since,
      (withdrawal.made_at at time zone 'UTC')::date as until, introduced_by, withdrawn_by
    from {access.species()} left join {access.revisions()} on revision.id = species.introduced_by
    left join {access.withdrawals()} on withdrawal.id = species.withdrawn_by
    where name_key = any({keys}) order by species.id
    """)
  var bearers_by_key = Map<Text, List<Bearer>>()
  for keyed in rows {
    bearers_by_key.get_or_insert(keyed.name_key, []).push(keyed.bearer)
  }

  Map.of_pairs(bearers_by_key.filter_map((key, bearers) => (key, try meaning(bearers, day))))
}

// ## Later changes leave a survey's names alone

// If a survey could be logged `today`, no revision from then on changes what its names mean, unless
// it takes one from withdrawn species. So it starts from the same species, whether it's entered
// before those revisions or after them.
pub proof fn later_revisions_keep_a_surveys_meaning(
  bearers: [Bearer],
  so_far: Int,
  surveyed_on: Date,
  today: Date,
) {
  require survey_days.is_possible(surveyed_on, today) and 1 <= so_far <= bearers.size
  require every later in bearers[so_far..] {
    later.since is some(since) and time.days_between(today, since) >= 0
  }

  require every later in so_far..bearers.size { not is_fresh_start(bearers, later) }

  claim meaning(bearers, surveyed_on) == meaning(bearers[..so_far], surveyed_on)
}

// Nor does any withdrawal from then on, which has a higher id than the revisions before it.
pub proof fn later_withdrawals_keep_a_surveys_meaning(
  before: [Bearer],
  after: [Bearer],
  surveyed_on: Date,
  today: Date,
) {
  require survey_days.is_possible(surveyed_on, today) and after.size == before.size
  require every i, bearer in after {
    bearer == before[i]
      or (before[i] == Bearer { ..bearer, until: none, withdrawn_by: none }
        and bearer.until is some(until)
        and time.days_between(today, until) >= 0
        and bearer.withdrawn_by is some(withdrawal)
        and every other in before { (other.introduced_by else withdrawal) <= withdrawal })
  }

  claim meaning(after, surveyed_on) == meaning(before, surveyed_on)
}
