import ./careless { play_at_random }
import ./route { cowbell_saddle, larch_gap, old_kettle }
import ./score

pub fn run(edit trip: Trip, seconds: Int) { run_ticks(edit trip, seconds * second) }

pub fn run_ticks(edit trip: Trip, ticks: Int) {
  for _ in 0..ticks { trip.tick() }
}

pub fn drive_to(edit trip: Trip, meters: Int) {
  while trip.traffic.van < meters * meter { trip.tick() }
}

fn order(trip: Trip) -> List<Int> { trip.traffic.line.map(follower => follower.number) }

test "a wave into a blind bend is refused, and a double click counts once" {
  var trip = Trip(cowbell_saddle, 1)
  drive_to(edit trip, 80)
  trip.wave(0)
  trip.wave(0)
  expect trip.traffic.overtake is none and trip.guests[0].false_waves == 1
  run(edit trip, 5)
  expect order(trip) == [0, 1, 2]
}

test "after two false waves, the player is told about the later one" {
  var trip = Trip(cowbell_saddle, 1)
  drive_to(edit trip, 200)
  for number in [1, 2, 1] {
    trip.wave(number)
    expect trip.just_refused() == number
    run(edit trip, 1)
  }

  run(edit trip, 1)
  expect trip.just_refused() is none
}

test "a second driver who's waved waits for the first, and then goes" {
  var trip = Trip(cowbell_saddle, 1)
  trip.next_oncoming_tick = Int.max_value()
  drive_to(edit trip, 135)
  for number in [0, 1, 1] { trip.wave(number) }
  expect trip.is_overtaking(0) and trip.waved == [1]
  run(edit trip, 5)
  expect order(trip) == [2, 3]
}

test "it's the waiting driver who goes, and not the first in line" {
  var trip = Trip(cowbell_saddle, 1)
  trip.next_oncoming_tick = Int.max_value()
  drive_to(edit trip, 470)
  for number in [2, 1] { trip.wave(number) }
  expect trip.is_overtaking(2) and trip.waved == [1]
  run(edit trip, 10)
  expect order(trip)[..2] == [0, 3]
}

test "a waiting driver stands down, with no hard feelings, if the gap closes" {
  var trip = Trip(cowbell_saddle, 1)
  trip.next_oncoming_tick = Int.max_value()
  drive_to(edit trip, 187)
  for number in [0, 1] { trip.wave(number) }
  run(edit trip, 5)
  expect trip.take_events().has(:stood_down(1))
  expect order(trip)[0] == 1 and trip.guests[1].false_waves == 0
}

test "a spring empties the line, cools the engine and fills the jug, but takes all momentum" {
  var trip = Trip(cowbell_saddle, 1)
  drive_to(edit trip, 280)
  expect trip.engine.pour()
  trip.signal()
  run(edit trip, 40)
  expect trip.traffic.van == 295 * meter and trip.van.momentum == 0 and trip.engine.cups == 2
  expect trip.engine.heat == 70_000
    and trip.guests.map(guest => guest.way) == List.filled(7, some(:let_by))
  trip.signal()
  run(edit trip, 13)

  // With half its momentum back, on the gentle leg from 320 m, it is halfway from 22 to 70.
  expect trip.speed() == 46
}

test "a canceled signal drives on by" {
  var trip = Trip(cowbell_saddle, 1)
  trip.signal()
  trip.signal()
  run(edit trip, 300)
  expect trip.is_over() and order(trip).size == 10
}

test "what falls from a cupboard hits only the first in line" {
  var trip = Trip(cowbell_saddle, 1)
  run(edit trip, 40)
  expect trip.guests[0].pelted_from == :teacups and trip.guests[1].pelted_from is none
}

// No proof says that a trip ends, or that everyone has arrived by then.
test "however it's played, a trip ends with each driver either past or still in line" {
  var rng = random.new(each(0..8))
  var trip = Trip(each(cowbell_saddle, larch_gap, old_kettle), rng.below(1000))
  while not trip.is_over() {
    play_at_random(edit trip, edit rng)
    trip.tick()
    expect trip.van.is_stopped() == (trip.traffic.berth != :on_road)
    expect not trip.van.is_stopped()
      or trip.route.turnouts().any(turnout => turnout.at == trip.traffic.van)
  }

  expect trip.guests.size == trip.route.drivers
  for number, guest in trip.guests { expect (guest.way is none) == order(trip).has(number) }
}

test "nobody's patience wears while the van is parked to let them by" {
  var trip = Trip(cowbell_saddle, 1)
  trip.signal()
  while not trip.van.is_stopped() { trip.tick() }
  waits = trip.guests.map(guest => guest.waited)
  run(edit trip, 5)
  expect trip.guests.map(guest => guest.waited) == waits and not trip.traffic.line.is_empty()
}

test "a plain turnout has no water" {
  var trip = Trip(cowbell_saddle, 1)
  drive_to(edit trip, 420)
  expect trip.engine.pour()
  trip.signal()
  run(edit trip, 30)
  expect trip.traffic.van == 440 * meter and trip.engine.cups == 1
}

test "cobbles set the teacups rattling in six seconds, where tarmac takes 22" {
  var trip = Trip(cowbell_saddle, 1)
  drive_to(edit trip, 230)
  trip.kitchen = Kitchen()
  run(edit trip, 5)
  expect trip.kitchen.door(:teacups) == :shut
  run(edit trip, 1)
  expect trip.kitchen.door(:teacups) == :rattling
}

test "an overtake that starts just below the summit is finished, and none starts after it" {
  var trip = Trip(cowbell_saddle, 1)
  trip.next_oncoming_tick = Int.max_value()
  drive_to(edit trip, 509)
  trip.wave(1)
  run(edit trip, 10)
  trip.wave(0)
  expect trip.is_over() and trip.guests[1].way == :overtook and trip.guests[0].way is none
}

test "a driver who's rolling by waits no longer for the van's starting to pull out" {
  var trip = Trip(cowbell_saddle, 1)
  trip.signal()
  while not (trip.traffic.line.first()?.is_alongside() else false) { trip.tick() }
  waits = trip.guests.map(guest => guest.waited)
  trip.signal()
  while trip.guests[0].way is none { trip.tick() }
  expect trip.guests[0].waited == waits[0] and trip.guests[1].waited > waits[1]
}

// The van's next tick takes it to the top of Cowbell Saddle, with Big Ueli's milk truck then three
// seconds from the end of its overtake.
fn one_tick_below_the_top() -> Trip {
  var trip = Trip(cowbell_saddle, 1)
  trip.next_oncoming_tick = Int.max_value()
  drive_to(edit trip, 490)
  (trip.engine, trip.kitchen) = (Engine(), Kitchen())
  trip.van.momentum = full_momentum

  // The overtake takes 351 ticks, and the van does 66 mm in each.
  while trip.traffic.van + (351 - 3 * second) * 66 < 510 * meter { trip.tick() }
  trip.wave(2)
  while trip.traffic.van + 66 < 510 * meter { trip.tick() }
  trip
}

// Leaves the radiator at 119.9 °C, the eggs a tick from spilling, and the teacups a jolt from
// rattling.
fn bring_to_the_brink(edit trip: Trip) {
  (trip.engine, trip.kitchen) = (Engine(), Kitchen())
  while trip.engine.heat < 119_900 { trip.engine.climb(:gentle) }
  while trip.kitchen.door(:eggs) != :open { _ = trip.kitchen.shake(:eggs, 1) }
  for _ in 1..3 * second { _ = trip.kitchen.shake(:eggs, 1) }
  for _ in 0..1280 { _ = trip.kitchen.shake(:teacups, 1) }
}

test "beyond the top an overtake finishes, but nothing boils or falls, and nobody minds anything" {
  var trip = one_tick_below_the_top()
  trip.tick()
  expect trip.is_at_top() and trip.traffic.overtake?.ticks_left == 3 * second
  bring_to_the_brink(edit trip)
  trip.guests[9].waited = (trip.guests[9].driver.patience - 1) * second
  _ = trip.take_events()
  before = copy trip

  // The last in line is a car, and is too far back for any gap.
  trip.wave(9)
  trip.slam(:pans)
  run(edit trip, 3)
  expect trip.is_over() and trip.guests[2].way == :overtook
  expect trip.engine == before.engine and trip.kitchen == before.kitchen
  expect trip.guests[9] == before.guests[9] and not trip.guests[9].story().contains("false wave")
  expect trip.take_events() is [:refused(9), :departed(_)]
}

test "the tick in which the van gets to the top still counts" {
  var trip = one_tick_below_the_top()
  bring_to_the_brink(edit trip)
  waited = trip.guests[9].waited
  trip.tick()
  expect trip.is_at_top() and trip.engine.heat == 119_914 and trip.kitchen.losses() == 1
  expect trip.guests[9].waited == waited + 1
}

test "beyond the top the heater still cools the engine, and a door can still be shut" {
  var trip = one_tick_below_the_top()
  trip.tick()
  bring_to_the_brink(edit trip)
  trip.engine.switch_heater()
  trip.slam(:eggs)
  run(edit trip, 1)
  expect trip.engine.heat == 119_900 - 60 * 17 and trip.kitchen.door(:eggs) == :shut
}

test "the van can be floored up to the last tick of the climb, but not beyond the top" {
  var trip = one_tick_below_the_top()
  expect trip.can_floor_it()
  trip.tick()
  bring_to_the_brink(edit trip)
  expect not trip.floor_it() and trip.engine.heat == 119_900
}

test "whatever's pressed at the top, the score never falls and no sticker is lost" (seed: Int) {
  var trip = one_tick_below_the_top(), rng = random.new(seed)
  trip.tick()
  bring_to_the_brink(edit trip)
  for edit guest in trip.guests { guest.waited = rng.below(60 * second) }
  while not trip.is_over() {
    (points, stickers) = (score.points(trip), score.stickers(trip))
    play_at_random(edit trip, edit rng)
    if rng.below(10) == 0 { trip.slam(Cupboard.all[rng.below(3)]) }
    if rng.below(10) == 0 { _ = trip.floor_it() }
    trip.tick()
    expect score.points(trip) >= points
    expect stickers.all(sticker => score.stickers(trip).has(sticker))
  }

  expect score.stickers(trip).has(:intact)
}

test "a false wave that ends a driver's patience gets a honk, and a later one is just refused" {
  var trip = Trip(cowbell_saddle, 1)
  run_ticks(edit trip, 43 * second / 2)
  trip.wave(0)
  expect trip.take_events() == [:lost_patience(0)] and trip.just_refused() == 0

  // Her 26 seconds would have run out meanwhile.
  run(edit trip, 5)
  while trip.traffic.answer(0) != :too_short { trip.tick() }
  trip.wave(0)
  events = trip.take_events()
  expect events.last() == :refused(0) and not events.has(:lost_patience(0))
}

test "an egg that ends a driver's patience gets a honk at once" {
  var trip = Trip(cowbell_saddle, 1)
  run(edit trip, 20)
  bring_to_the_brink(edit trip)
  expect trip.guests[0] == Guest { driver: trip.drivers[0], waited: (26 - 6) * second }
  trip.tick()
  expect trip.take_events() == [:spilled(:eggs), :lost_patience(0)]
  run(edit trip, 10)
  expect not trip.take_events().has(:lost_patience(0))
}

test "however it's played, each driver honks once if they're out of patience, and else never" {
  var rng = random.new(each(0..4)), honkers = List<Int>()
  var trip = Trip(each(cowbell_saddle, larch_gap, old_kettle), rng.below(1000))
  while not trip.is_over() {
    play_at_random(edit trip, edit rng)
    trip.tick()
    for event in trip.take_events() {
      if event is :lost_patience(number) { honkers.push(number) }
    }

    for number, guest in trip.guests {
      expect honkers.count(honker => honker == number) == Int(guest.is_out_of_patience())
    }
  }
}

// Big Ueli's milk truck is halfway through its overtake as the van gets to the top with one cup of
// water, and the rest of the line is Dr. Okafor's car, with 4 s of patience left.
pub fn at_the_top_with_a_car_behind() -> Trip {
  var trip = Trip(cowbell_saddle, 1)
  trip.drivers = [trip.drivers[2], trip.drivers[1]]
  trip.next_oncoming_tick = Int.max_value()
  drive_to(edit trip, 490)
  (trip.engine, trip.kitchen) = (Engine(cups: 1), Kitchen())
  trip.van.momentum = full_momentum

  // The overtake takes 218 ticks, and the van does 66 mm in each.
  while trip.traffic.van + 109 * 66 < 510 * meter { trip.tick() }
  trip.wave(0)
  while not trip.is_at_top() { trip.tick() }
  trip.guests[1].waited = (36 - 4) * second
  trip
}

test "an overtaker at the top gets past, and only the car behind it straggles on, with its patience" {
  var trip = at_the_top_with_a_car_behind()
  expect trip.traffic.overtake?.ticks_left == 109 and order(trip) == [0, 1]
  run(edit trip, 2)
  expect trip.is_over() and trip.guests[0].way == :overtook and not trip.guests[1].is_thankful()
  expect trip.stragglers() == [Straggler { driver: trip.drivers[1], spent: 32 * second }]
}

test "a cup that's poured beyond the top isn't missed, and one that's poured just below it is" {
  var beyond = one_tick_below_the_top()
  bring_to_the_brink(edit beyond)
  var below = copy beyond
  expect below.engine.pour()
  beyond.tick()
  expect beyond.engine.pour()
  run(edit below, 4)
  run(edit beyond, 4)
  expect (below.cups_at_top, beyond.cups_at_top) == (1, 2)
}

test "stragglers start bumper to bumper behind the van, and the newcomers join them later" {
  drivers = Trip(larch_gap, 1).drivers
  stragglers = [drivers[2], drivers[0], drivers[1]].map(driver => Straggler { driver, spent: 60 })
  var trip = Trip.at_foot(larch_gap, stragglers, drivers[3..], 0, random.new(1))
  run(edit trip, 1)

  // The truck is 8 m long and the motorcycle 2.4, with 2 m between each.
  expect trip.traffic.line.map(follower => (follower.kind, follower.behind))
    == [(:milk_truck, 7000), (:motorcycle, 17_000), (:car, 21_400)]
  expect trip.engine.cups == 0
  drive_to(edit trip, 670)
  expect trip.guests[3..].map(guest => guest.driver) == drivers[3..]
}
