import ./units { second }

fn status_after(trip: Trip, seconds: Int) -> Status {
  var later = copy trip
  for _ in 0..seconds * second { later.tick() }
  status_of(later, 0)
}

test "a tag is green only on the first pass, and only while there's room" {
  expect status_after(Trip(:meadow, 1), 10) == :has_room(18)
  expect status_after(Trip(:meadow, 1), 21) == :needs(18)
  expect status_after(Trip(:forest, 1), 10) == :needs(18)
}
