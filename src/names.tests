// Unicode says which characters aren't shown. This tries every one, at each place in a name.
test "no invisible character makes a name different, or is a name by itself" {
  var invisible = List<Char>()
  for code in u32(0)..=0x10ffff {
    c = Char.of(code) else continue
    is_control = unicode.category(c) == :control and not c.is_space()
    if is_control or unicode.is_default_ignorable(c) { invisible.push(c) }
  }

  expect invisible.size > 4000
  for c in invisible {
    for pasted in ["{c}Ré ima", "R{c}é ima", "Re{c}\u{301} ima", "Ré {c} ima", "Ré ima {c}"] {
      expect key(pasted) == key("Ré ima")
    }

    expect Name.of("{c} {c}") is none
  }
}

test "a tidied name is the same name" (words: List<Text>) {
  name = words.join(each(" ", "\n\u{200b} "))
  expect key(tidy(name)) == key(name)
}
