// The names that people type for species and places, and how they're compared.
import unicode

pub type Name = Text
  where it.char_count() <= 200 and not unicode.trim(it).is_empty(), "must have 1 to 200 characters"

// Two names are the same if their keys are, which ignores case and extra spaces.
pub fn key(name: Str) -> Text { unicode.name_key(name).words().list().join(" ") }

expect key("  Acropora   FICTA ") == key("Acropora ficta")
expect key("Acropora ficta") != key("Acroporaficta")
