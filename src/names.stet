// The names that people type for species and places, and how they're compared.
import sql { Row }
import time { Date }
import unicode

pub type Name = Text
  where it.char_count() <= 200 and is_visible(it), "must have 1 to 200 characters"

pub fn is_visible(text: Str) -> Bool { not key(text).is_empty() }

// Such as a soft hyphen or a byte order mark, which come along when a name is pasted.
fn is_invisible(c: Char) -> Bool {
  unicode.is_default_ignorable(c) or (unicode.category(c) == :control and not c.is_space())
}

// Two names are the same if their keys are, which ignores case, invisible characters, and the
// number and kind of spaces. Keys are stored, so a change here needs a migration.
pub fn key(name: Str) -> Text {
  visible = unicode.split_where(name, is_invisible).join("")
  unicode.words(unicode.name_key(visible)).join(" ")
}

expect key("  Acropora   FICTA ") == key("Acropora ficta")
expect key("Acropora\u{a0}ficta") == key("Acropora ficta")
expect key("Acropora ficta") != key("Acroporaficta")

// How the name of a new species, region or site is stored. A diver's is stored as they wrote it.
pub fn tidy(name: Str) -> Text { unicode.words(name).filter(is_visible).join(" ") }

// A species that has or had some name. `since` is the UTC day of the revision that introduced it,
// and `until` is that of the revision's withdrawal. Their ids give the order of all such changes.
pub data Bearer is Row {
  species_id: Int,
  since: Date?,
  until: Date? = none,
  introduced_by: Int? = none,
  withdrawn_by: Int? = none,
}

fn Bearer.has_the_name_on(self, day: Date) -> Bool {
  has_begun = @since is none or @since is some(since) and time.days_between(since, day) >= 2
  has_ended = @until is some(until) and time.days_between(until, day) >= 2
  has_begun and not has_ended
}

spec fn is_passed_over(bearer: Bearer, day: Date) -> Bool {
  (bearer.since is some(since) and day.day_number() <= since.day_number() + 1)
    or (bearer.until is some(until) and day.day_number() > until.day_number() + 1)
}

// Whether every earlier bearer had been withdrawn by the time that this one was given the name.
pub spec fn is_fresh_start(bearers: [Bearer], at: Int) -> Bool {
  0 <= at < bearers.size and every i in 0..at {
    bearers[i].withdrawn_by is some(withdrawal)
      and bearers[at].introduced_by is some(revision)
      and withdrawal < revision
  }
}

pub spec fn is_last_fresh_start(bearers: [Bearer], at: Int) -> Bool {
  is_fresh_start(bearers, at)
    and every later in at + 1..bearers.size { not is_fresh_start(bearers, later) }
}

fn Bearer.was_withdrawn_before(self, later: Bearer) -> Bool {
  @withdrawn_by is some(withdrawal)
    and later.introduced_by is some(revision)
    and withdrawal < revision
}

// A revision that gives out a name which only withdrawn species have had takes it from them for
// good. Returns the place of the first bearer that hasn't lost it in that way.
fn first_keeper(bearers: [Bearer]) -> Size? {
  claim (result is none) == bearers.is_empty()
  claim if result is some(at) { is_last_fresh_start(bearers, at) }

  for at, bearer in reverse bearers {
    if bearers[..at].all(earlier => earlier.was_withdrawn_before(bearer)) { return at }
  }

  none
}

// Returns the species that a diver meant by a name on `day`, given its bearers from first to last.
// On a revision's own day and the next that's still the older one, since east of UTC even a dive on
// the next may have come first. A withdrawal takes as long to count. The first keeper has the name
// whenever no other does, even if it has been withdrawn.
pub fn meaning(bearers: [Bearer], day: Date) -> Int? {
  claim (result is none) == bearers.is_empty()

  // On no day is it read as a withdrawn species that a revision has taken it from.
  claim every start in 0..bearers.size {
    if is_fresh_start(bearers, start) {
      any i in start..bearers.size { result == bearers[i].species_id }
    }
  }

  claim every start in 0..bearers.size {
    every i in start..bearers.size {
      if is_last_fresh_start(bearers, start)
          and (i == start or not is_passed_over(bearers[i], day))
          and every later in bearers[i + 1..] { is_passed_over(later, day) } {
        result == bearers[i].species_id
      }
    }
  }

  keepers = bearers[try first_keeper(bearers)..]
  (keepers.last_where(bearer => bearer.has_the_name_on(day)) else keepers[0]).species_id
}
