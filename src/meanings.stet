// Which species a name means on a survey's day. A revision can pass a name on to a successor, and
// its withdrawal passes the name back, so one name can have had several bearers.
import sql { Row }
import time { Date }
import server/db { Tx }
import ./access
import ./survey_days

// ## The rule

// A revision or a withdrawal, with its day in UTC. The two kinds are numbered together, so their
// ids give their order.
pub data Event { id: Int, day: Date }

// A species that has or had some name, with the revision that introduced it and that revision's
// withdrawal, if there are any.
pub data Bearer { species_id: Int, introduced: Event?, withdrawn: Event? = none }

fn Bearer.has_the_name_on(self, day: Date) -> Bool {
  has_begun = @introduced is none
    or @introduced is some(revision) and time.days_between(revision.day, day) >= 2
  has_ended = @withdrawn is some(withdrawal) and time.days_between(withdrawal.day, day) >= 2
  has_begun and not has_ended
}

spec fn is_passed_over(bearer: Bearer, day: Date) -> Bool {
  (bearer.introduced is some(revision) and day.day_number() <= revision.day.day_number() + 1)
    or (bearer.withdrawn is some(withdrawal) and day.day_number() > withdrawal.day.day_number() + 1)
}

// Whether every earlier bearer had been withdrawn by the time that this one was given the name.
pub spec fn earlier_ones_lost_it(bearers: [Bearer], at: Int) -> Bool {
  0 <= at < bearers.size and every i in 0..at {
    bearers[i].withdrawn is some(withdrawal)
      and bearers[at].introduced is some(revision)
      and withdrawal.id < revision.id
  }
}

pub spec fn is_first_not_lost(bearers: [Bearer], at: Int) -> Bool {
  earlier_ones_lost_it(bearers, at)
    and every later in at + 1..bearers.size { not earlier_ones_lost_it(bearers, later) }
}

fn Bearer.was_withdrawn_before(self, later: Bearer) -> Bool {
  @withdrawn is some(withdrawal)
    and later.introduced is some(revision)
    and withdrawal.id < revision.id
}

// When a revision gives out a name that only withdrawn species have had, they lose it for good.
// Returns the place of the first bearer that hasn't lost it.
fn first_not_lost(bearers: [Bearer]) -> Size? {
  claim (result is none) == bearers.is_empty()
  claim if result is some(at) { is_first_not_lost(bearers, at) }

  for at, bearer in reverse bearers {
    if bearers[..at].all(earlier => earlier.was_withdrawn_before(bearer)) { return at }
  }

  none
}

// Returns the species that a diver meant by a name on `day`, given its bearers from first to last.
// On a revision's own day and the next that's still the older one, since east of UTC even a dive on
// the next may have come first. A withdrawal takes as long to count. The first bearer that hasn't
// lost the name has it whenever no other does, even if it has been withdrawn.
pub fn meaning(bearers: [Bearer], day: Date) -> Int? {
  claim (result is none) == bearers.is_empty()

  // On no day is it read as a withdrawn species that has lost it.
  claim every start in 0..bearers.size {
    if earlier_ones_lost_it(bearers, start) {
      any i in start..bearers.size { result == bearers[i].species_id }
    }
  }

  claim every start in 0..bearers.size {
    every i in start..bearers.size {
      if is_first_not_lost(bearers, start)
          and (i == start or not is_passed_over(bearers[i], day))
          and every later in bearers[i + 1..] { is_passed_over(later, day) } {
        result == bearers[i].species_id
      }
    }
  }

  not_lost = bearers[try first_not_lost(bearers)..]
  (not_lost.last_where(bearer => bearer.has_the_name_on(day)) else not_lost[0]).species_id
}

// ## Looking names up

data BearerRow is Row {
  name_key: Text,
  species_id: Int,
  introduced_by: Int?,
  introduced_on: Date?,
  withdrawn_by: Int?,
  withdrawn_on: Date?,
}

fn Event.of_columns(id: Int?, day: Date?) -> Event? {
  Event { id: try id, day: day else panic("every revision and withdrawal has a day") }
}

fn BearerRow.bearer(self) -> Bearer {
  Bearer {
    species_id: @species_id,
    introduced: Event.of_columns(@introduced_by, @introduced_on),
    withdrawn: Event.of_columns(@withdrawn_by, @withdrawn_on),
  }
}

// Returns the species that each of these names' keys meant on `day`, which may since have been
// retired or withdrawn. Unknown names are left out.
pub fn look_up(edit tx: Tx, keys: [Text], day: Date) -> Map<Text, Int> {
  rows = tx.all<BearerRow>("""
    select name_key, species.id as species_id,
      introduced_by, (revision.made_at at time zone 'UTC')::date as introduced_on,
      withdrawn_by, (withdrawal.made_at at time zone 'UTC')::date as withdrawn_on
    from {access.species()} left join {access.revisions()} on revision.id = species.introduced_by
    left join {access.withdrawals()} on withdrawal.id = species.withdrawn_by
    where name_key = any({keys}) order by species.id
    """)
  var bearers_by_key = Map<Text, List<Bearer>>()
  for row in rows {
    bearers_by_key.get_or_insert(row.name_key, []).push(row.bearer())
  }

  Map.of_pairs(bearers_by_key.filter_map((key, bearers) => (key, try meaning(bearers, day))))
}

// ## Later changes leave a survey's names alone

// If a survey could be logged `today`, no revision from then on changes what its names mean, unless
// withdrawn species lose one. So it starts from the same species, whether it's entered before
// those revisions or after them.
pub proof fn later_revisions_keep_a_surveys_meaning(
  bearers: [Bearer],
  so_far: Int,
  surveyed_on: Date,
  today: Date,
) {
  require survey_days.is_possible(surveyed_on, today) and 1 <= so_far <= bearers.size
  require every later in bearers[so_far..] {
    later.introduced is some(revision) and time.days_between(today, revision.day) >= 0
  }

  require every later in so_far..bearers.size { not earlier_ones_lost_it(bearers, later) }

  claim meaning(bearers, surveyed_on) == meaning(bearers[..so_far], surveyed_on)
}

// Nor does any withdrawal from then on, which has a higher id than the revisions before it.
pub proof fn later_withdrawals_keep_a_surveys_meaning(
  before: [Bearer],
  after: [Bearer],
  surveyed_on: Date,
  today: Date,
) {
  require survey_days.is_possible(surveyed_on, today) and after.size == before.size
  require every i, bearer in after {
    bearer == before[i]
      or (before[i] == Bearer { ..bearer, withdrawn: none }
        and bearer.withdrawn is some(withdrawal)
        and time.days_between(today, withdrawal.day) >= 0
        and every other in before { (other.introduced?.id else withdrawal.id) <= withdrawal.id })
  }

  claim meaning(after, surveyed_on) == meaning(before, surveyed_on)
}
