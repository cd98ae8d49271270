fn march(day: Int) -> Date { Date.of(2027, 3, day) else panic("that's a date") }

test "a name means the species that had it when the day before began" {
  bearers = [
    Bearer { species_id: 1, since: march(5) },
    Bearer { species_id: 2, since: march(10) },
    Bearer { species_id: 3, since: march(10) },
  ]
  expect meaning(bearers, march(each(1, 5, 6, 10, 11))) == 1
  expect meaning(bearers, march(12)) == 3
  expect meaning([], march(1)) is none
}

test "a withdrawn species has a name that it took over until the day after its withdrawal" {
  bearers = [
    Bearer { species_id: 1, since: march(1), until: march(2) },
    Bearer { species_id: 2, since: march(5), until: march(20) },
    Bearer { species_id: 3, since: march(10), until: march(15) },
    Bearer { species_id: 4, since: march(25), until: march(25) },
  ]
  expect meaning(bearers, march(each(1, 4, 6, 22, 26, 27))) == 1
  expect meaning(bearers, march(each(7, 11, 17, 21))) == 2
  expect meaning(bearers, march(each(12, 16))) == 3
}

// Unicode says which characters aren't shown. This tries every one, at each place in a name.
test "no invisible character makes a name different, or is a name by itself" {
  var invisible = List<Char>()
  for code in u32(0)..=0x10ffff {
    c = Char.of(code) else continue
    is_control = unicode.category(c) == :control and not c.is_space()
    if is_control or unicode.is_default_ignorable(c) { invisible.push(c) }
  }

  expect invisible.size > 4000
  for c in invisible {
    for pasted in ["{c}Ré ima", "R{c}é ima", "Re{c}\u{301} ima", "Ré {c} ima", "Ré ima {c}"] {
      expect key(pasted) == key("Ré ima")
    }

    expect Name.of("{c} {c}") is none
  }
}

test "a tidied name is the same name" (words: List<Text>) {
  name = words.join(each(" ", "\n\u{200b} "))
  expect key(tidy(name)) == key(name)
}
