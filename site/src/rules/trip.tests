import ./careless { play_at_random }

fn run(edit trip: Trip, seconds: Int) {
  for _ in 0..seconds * second { trip.tick() }
}

fn drive_to(edit trip: Trip, meters: Int) {
  while trip.traffic.van < meters * meter { trip.tick() }
}

fn order(trip: Trip) -> List<Int> { trip.traffic.line.map(follower => follower.number) }

test "a wave into a blind bend is refused, and a double click counts once" {
  var trip = Trip(:meadow, 1)
  drive_to(edit trip, 80)
  trip.wave(0)
  trip.wave(0)
  expect trip.traffic.pass is none and trip.guests[0].false_waves == 1
  run(edit trip, 5)
  expect order(trip) == [0, 1, 2]
}

test "after two false waves, the player is told about the later one" {
  var trip = Trip(:meadow, 1)
  drive_to(edit trip, 200)
  for number in [1, 2, 1] {
    trip.wave(number)
    expect trip.just_refused() == number
    run(edit trip, 1)
  }

  run(edit trip, 1)
  expect trip.just_refused() is none
}

test "a second driver who's waved waits for the first, and then goes" {
  var trip = Trip(:meadow, 1)
  trip.next_oncoming_tick = Int.max_value()
  drive_to(edit trip, 135)
  for number in [0, 1, 1] { trip.wave(number) }
  expect trip.is_passing(0) and trip.waved == [1]
  run(edit trip, 5)
  expect order(trip) == [2, 3]
}

test "it's the waiting driver who goes, and not the first in line" {
  var trip = Trip(:meadow, 1)
  trip.next_oncoming_tick = Int.max_value()
  drive_to(edit trip, 470)
  for number in [2, 1] { trip.wave(number) }
  expect trip.is_passing(2) and trip.waved == [1]
  run(edit trip, 10)
  expect order(trip)[..2] == [0, 3]
}

test "a waiting driver stands down, with no hard feelings, if the gap closes" {
  var trip = Trip(:meadow, 1)
  trip.next_oncoming_tick = Int.max_value()
  drive_to(edit trip, 187)
  for number in [0, 1] { trip.wave(number) }
  run(edit trip, 5)
  expect trip.take_events().has(:stood_down(1))
  expect order(trip)[0] == 1 and trip.guests[1].false_waves == 0
}

test "a spring empties the line, cools the engine and fills the jug, but takes all momentum" {
  var trip = Trip(:meadow, 1)
  drive_to(edit trip, 280)
  expect trip.engine.pour()
  trip.signal()
  run(edit trip, 40)
  expect trip.traffic.van == 295 * meter and trip.van.momentum == 0 and trip.engine.cups == 2
  expect trip.engine.heat == 70_000
    and trip.guests.map(guest => guest.way) == List.filled(7, some(:let_by))
  trip.signal()
  run(edit trip, 13)

  // With half its momentum back, on the gentle leg from 320 m, it is halfway from 22 to 70.
  expect trip.speed() == 46
}

test "a canceled signal drives on by" {
  var trip = Trip(:meadow, 1)
  trip.signal()
  trip.signal()
  run(edit trip, 300)
  expect trip.is_over() and order(trip).size == 10
}

test "what falls from a cupboard hits only the first in line" {
  var trip = Trip(:meadow, 1)
  run(edit trip, 40)
  expect trip.guests[0].pelted_from == :teacups and trip.guests[1].pelted_from is none
}

// No proof says that a trip ends, or that everyone has arrived by then.
test "however it's played, a trip ends with each driver either past or still in line" {
  var rng = random.new(each(0..8))
  var trip = Trip(each(Route.meadow, Route.forest, Route.glacier), rng.below(1000))
  while not trip.is_over() {
    play_at_random(edit trip, edit rng)
    trip.tick()
    expect trip.van.is_stopped() == (trip.traffic.berth != :on_road)
    expect not trip.van.is_stopped()
      or trip.route.turnouts().any(turnout => turnout.at == trip.traffic.van)
  }

  expect trip.guests.size == trip.route.drivers
  for number, guest in trip.guests { expect (guest.way is none) == order(trip).has(number) }
}

test "nobody's patience wears while the van is parked to let them by" {
  var trip = Trip(:meadow, 1)
  trip.signal()
  while not trip.van.is_stopped() { trip.tick() }
  waits = trip.guests.map(guest => guest.waited)
  run(edit trip, 5)
  expect trip.guests.map(guest => guest.waited) == waits and not trip.traffic.line.is_empty()
}

test "a plain turnout has no water" {
  var trip = Trip(:meadow, 1)
  drive_to(edit trip, 420)
  expect trip.engine.pour()
  trip.signal()
  run(edit trip, 30)
  expect trip.traffic.van == 440 * meter and trip.engine.cups == 1
}

test "cobbles set the teacups rattling in six seconds, where tarmac takes 22" {
  var trip = Trip(:meadow, 1)
  drive_to(edit trip, 230)
  trip.kitchen = Kitchen()
  run(edit trip, 5)
  expect trip.kitchen.door(:teacups) == :shut
  run(edit trip, 1)
  expect trip.kitchen.door(:teacups) == :rattling
}

test "a pass that starts just below the summit is finished, and none starts after it" {
  var trip = Trip(:meadow, 1)
  trip.next_oncoming_tick = Int.max_value()
  drive_to(edit trip, 509)
  trip.wave(1)
  run(edit trip, 10)
  trip.wave(0)
  expect trip.is_over() and trip.guests[1].way == :passed and trip.guests[0].way is none
}

test "a driver who's rolling by waits no longer for the van's starting to pull out" {
  var trip = Trip(:meadow, 1)
  trip.signal()
  while not (trip.traffic.line.first()?.is_alongside() else false) { trip.tick() }
  waits = trip.guests.map(guest => guest.waited)
  trip.signal()
  while trip.guests[0].way is none { trip.tick() }
  expect trip.guests[0].waited == waits[0] and trip.guests[1].waited > waits[1]
}
