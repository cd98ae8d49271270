// The names that people type for species and places, and how they're compared and tidied.
import unicode

pub type Name = Text
  where it.char_count() <= 200 and is_visible(it), "must have 1 to 200 characters"

pub fn is_visible(text: Str) -> Bool { not key(text).is_empty() }

// Such as a soft hyphen or a byte order mark, which come along when a name is pasted.
fn is_invisible(c: Char) -> Bool {
  unicode.is_default_ignorable(c) or (unicode.category(c) == :control and not c.is_space())
}

// Two names are the same if their keys are, which ignores case, invisible characters, and the
// number and kind of spaces. Keys are stored, so a change here needs a migration.
pub fn key(name: Str) -> Text {
  visible = unicode.split_where(name, is_invisible).join("")
  unicode.words(unicode.name_key(visible)).join(" ")
}

expect key("  Acropora   FICTA ") == key("Acropora ficta")
expect key("Acropora\u{a0}ficta") == key("Acropora ficta")
expect key("Acropora ficta") != key("Acroporaficta")

// How the name of a new species, region or site is stored. A diver's is stored as they wrote it.
pub fn tidy(name: Str) -> Text { unicode.words(name).filter(is_visible).join(" ") }
