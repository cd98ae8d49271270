fn march(day: Int) -> Date { Date.of(2027, 3, day) else panic("that's a date") }

test "a name means the species that had it when the day before began" {
  bearers = [
    Bearer { species_id: 1, since: march(5) },
    Bearer { species_id: 2, since: march(10) },
    Bearer { species_id: 3, since: march(10) },
  ]
  expect meaning(bearers, march(each(1, 5, 6, 10, 11))) == 1
  expect meaning(bearers, march(12)) == 3
  expect meaning([], march(1)) is none
}

test "a withdrawn species has a name that it took over until the day after its withdrawal" {
  bearers = [
    Bearer { species_id: 1, since: march(1), until: march(2) },
    Bearer { species_id: 2, since: march(5), until: march(20) },
    Bearer { species_id: 3, since: march(10), until: march(15) },
    Bearer { species_id: 4, since: march(25), until: march(25) },
  ]
  expect meaning(bearers, march(each(1, 4, 6, 22, 26, 27))) == 1
  expect meaning(bearers, march(each(7, 11, 17, 21))) == 2
  expect meaning(bearers, march(each(12, 16))) == 3
}
