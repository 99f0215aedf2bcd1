import ./route { Classic }

test "every trip has a motorcycle, a milk truck and the wedding, and nobody twice" (
  pass: Classic,
  seed: Int,
) {
  route = pass.route()
  var rng = random.new(seed)
  drivers = choose_drivers(route.drivers, edit rng)
  expect Set.of(drivers.map(driver => driver.name)).size == route.drivers
  expect drivers[..3].map(driver => driver.kind) == [:motorcycle, :car, :milk_truck]
  expect drivers.count(driver => driver.kind == :wedding) == 1
  expect not drivers.any(driver => tourists.has(driver))
}

test "there are 40 drivers, and 18 of them are for tours alone" {
  everyone = openers + others + tourists + [wedding_party]
  expect Set.of(everyone.map(driver => driver.name)).size == 40 and tourists.size == 18
}

test "whoever follows the van, a tour's pass has its count, one wedding party and nobody twice" (
  seed: Int,
  dealt: u8,
) {
  count = each(10, 16, 22)
  var rng = random.new(seed)
  following = rng.sample(openers + others + tourists + [wedding_party], each(0, 1, count - 2))
  drivers = following + deal_newcomers(count, following, dealt, edit rng)
  expect drivers.size == count and Set.of(drivers.map(driver => driver.name)).size == count
  expect drivers.count(driver => driver.kind == :wedding) == 1
}

test "the next deal from a deck shares only the wedding party with the last" (seed: Int) {
  var rng = random.new(seed), same_rng = random.new(seed)
  first = deal_newcomers(18, [], 30, edit rng)
  second = deal_newcomers(20, [], 30 + 17, edit same_rng)
  expect first.filter(driver => second.has(driver)) == [wedding_party]
}
