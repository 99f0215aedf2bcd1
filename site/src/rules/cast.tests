import ./route { Classic }

test "every trip has a motorcycle, a milk truck and the wedding, and nobody twice" (
  pass: Classic,
  seed: Int,
) {
  route = pass.route()
  var rng = random.new(seed)
  drivers = choose_drivers(route.drivers, edit rng)
  expect Set.of(drivers.map(driver => driver.name)).size == route.drivers
  expect drivers[..3].map(driver => driver.kind) == [:motorcycle, :car, :milk_truck]
  expect drivers.count(driver => driver.kind == :wedding) == 1
}
