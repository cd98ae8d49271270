fn march(day: Int) -> Date { Date.of(2027, 3, day) else panic("that's a date") }

test "a name means the species that had it when the day began" {
  bearers = [
    Bearer { species_id: 1, since: march(5) },
    Bearer { species_id: 2, since: march(10) },
    Bearer { species_id: 3, since: march(10) },
  ]
  expect meaning(bearers, march(each(1, 5, 6, 10))) == 1
  expect meaning(bearers, march(11)) == 3
  expect meaning([], march(1)) is none
}
