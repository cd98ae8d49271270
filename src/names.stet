// The names that people type for species and places, and how they're compared.
import sql { Row }
import time { Date }
import unicode

pub type Name = Text
  where it.char_count() <= 200 and not key(it).is_empty(), "must have 1 to 200 characters"

// Such as a soft hyphen or a byte order mark, which come along when a name is pasted.
fn is_invisible(c: Char) -> Bool {
  unicode.is_default_ignorable(c) or (unicode.category(c) == :control and not c.is_space())
}

// Two names are the same if their keys are, which ignores case, invisible characters, and the
// number and kind of spaces. Keys are stored, so a change here needs a migration.
pub fn key(name: Str) -> Text {
  visible = unicode.split_where(name, is_invisible).join("")
  unicode.words(unicode.name_key(visible)).join(" ")
}

expect key("  Acropora   FICTA ") == key("Acropora ficta")
expect key("Acropora\u{a0}ficta") == key("Acropora ficta")
expect key("Acropora ficta") != key("Acroporaficta")

// A species that has or had some name. `since` is the day of the revision that introduced it.
pub data Bearer is Row { species_id: Int, since: Date? }

fn Bearer.had_name_before(self, day: Date) -> Bool {
  @since is none or @since is some(since) and since < day
}

spec fn is_older(bearer: Bearer, day: Date) -> Bool {
  not (bearer.since is some(since) and day <= since)
}

// Returns the species that a diver meant by a name on `day`, given its bearers from first to last.
// On a revision's own day that's still the older one, since the dive may have come first. A survey
// from before the name was coined gets its first bearer.
pub fn meaning(bearers: [Bearer], day: Date) -> Int? {
  claim (result is none) == bearers.is_empty()
  claim every i, bearer in bearers {
    if (i == 0 or is_older(bearer, day))
        and not any later in bearers[i + 1..] { is_older(later, day) } {
      result == bearer.species_id
    }
  }

  first = try bearers.first()
  (bearers.last_where(bearer => bearer.had_name_before(day)) else first).species_id
}
