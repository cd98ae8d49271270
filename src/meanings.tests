fn march(day: Int) -> Date { Date.of(2027, 3, day) else panic("that's a date") }
fn event(id: Int, day: Int) -> Event { Event { id, day: march(day) } }

test "a name means the species that had it when the day before began" {
  bearers = [
    Bearer { species_id: 1, introduced: event(1, day: 5) },
    Bearer { species_id: 2, introduced: event(2, day: 10) },
    Bearer { species_id: 3, introduced: event(3, day: 10) },
  ]
  expect meaning(bearers, march(each(1, 5, 6, 10, 11))) == 1
  expect meaning(bearers, march(12)) == 3
  expect meaning([], march(1)) is none
}

// The withdrawals have the highest ids, so no bearer loses the name, and only the days count.
test "a withdrawn species has a name that it took over until the day after its withdrawal" {
  bearers = [
    Bearer { species_id: 1, introduced: event(1, day: 1), withdrawn: event(5, day: 2) },
    Bearer { species_id: 2, introduced: event(2, day: 5), withdrawn: event(7, day: 20) },
    Bearer { species_id: 3, introduced: event(3, day: 10), withdrawn: event(6, day: 15) },
    Bearer { species_id: 4, introduced: event(4, day: 25), withdrawn: event(8, day: 25) },
  ]
  expect meaning(bearers, march(each(1, 4, 6, 22, 26, 27))) == 1
  expect meaning(bearers, march(each(7, 11, 17, 21))) == 2
  expect meaning(bearers, march(each(12, 16))) == 3
}

test "a withdrawn species loses its name to a later revision's, even on the same day" {
  first = Bearer { species_id: 1, introduced: event(1, day: 1), withdrawn: event(3, day: 9) }
  for (revision_id, meant) in [(2, 1), (4, 2)] {
    second = Bearer { species_id: 2, introduced: event(revision_id, day: 9) }
    expect meaning([first, second], march(5)) == meant
  }
}
