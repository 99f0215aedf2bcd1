// Flooring it, in the rules alone. The button has tests of its own.
import random
import ../careful { driven_to_the_top, play_well }
import ../careless { crowded_trip, play_at_random }
import ../route { Leg, Route, cowbell_saddle, larch_gap, old_kettle }
import ../score
import ../status { status_of, sum_of_tags }
import ../tour { Tour }
import ../units { meter, second, to_kilometers_an_hour }

const steep_straight = Route { ..cowbell_saddle, legs: [Leg { meters: 400, slope: :steep }] }

fn dial(trip: Trip) -> Int { to_kilometers_an_hour(trip.speed()) }

fn expect_nothing_happens(trip: Trip) {
  var pressed = copy trip
  expect not pressed.floor_it() and pressed.has_floored_it == trip.has_floored_it
  expect (pressed.engine, pressed.van, pressed.traffic) == (trip.engine, trip.van, trip.traffic)
}

test "14 s into Cowbell Saddle it adds 10 degrees, and takes the van 20 m further" {
  var trip = Trip(cowbell_saddle, 1)
  run(edit trip, 14)
  var usual = copy trip
  expect trip.floor_it()
  expect (dial(usual), usual.engine.heat) == (15, 84_200)
  expect (dial(trip), trip.engine.heat) == (22, 94_200)
  drive_to(edit trip, 95)
  expect dial(trip) == 21
  while trip.ticks < 24 * second { trip.tick() }
  run(edit usual, 10)
  expect dial(trip) == 14 and (trip.traffic.van / meter, usual.traffic.van / meter) == (111, 91)
}

test "on a steep straight, the ten seconds cover 52.2 m in place of 34.8" {
  var trip = Trip(steep_straight, 1)
  run(edit trip, 13)
  expect trip.engine.pour()
  var usual = copy trip
  start = trip.traffic.van
  expect trip.floor_it() and (dial(trip), dial(usual)) == (18, 12)
  run(edit trip, 10)
  run(edit usual, 10)
  expect (trip.traffic.van - start, usual.traffic.van - start) == (52_200, 34_800)
  expect dial(trip) == 12
}

test "momentum builds as usual, and a second press does nothing, then or later" {
  var trip = Trip(cowbell_saddle, 1), usual = Trip(cowbell_saddle, 1)
  expect trip.floor_it()
  run(edit trip, 3)
  run(edit usual, 3)
  expect trip.van.momentum == usual.van.momentum
  expect_nothing_happens(trip)
  run(edit trip, 60)
  expect not trip.engine.is_boiling
  expect_nothing_happens(trip)
}

test "from 110 degrees up it boils the van over once, gives no speed, and is used up" {
  (heat, boils) = each((109_995, false), (110_000, true), (112_000, true))
  var trip = Trip(cowbell_saddle, 1)
  while trip.engine.heat < heat { trip.engine.climb(:gentle) }
  expect trip.floor_it() and trip.engine.is_boiling == boils
  if not boils { return }

  expect trip.speed() == 22 and trip.take_events() == [:boiled_over]
  run(edit trip, 15)
  expect not trip.engine.is_boiling and not trip.take_events().has(:boiled_over)
  expect score.tallies(trip)[3].points == -40
  expect_nothing_happens(trip)
}

test "what's left is lost when the van boils over, even if it's cooled at once" {
  var trip = Trip(steep_straight, 1)
  run(edit trip, 16)
  expect trip.floor_it()
  while not trip.engine.is_boiling { trip.tick() }
  expect trip.ticks < 19 * second and trip.speed() == 22
  expect trip.engine.pour() and trip.engine.pour() and not trip.engine.is_boiling
  expect trip.speed() == 22
}

test "it can't be pressed while the van is boiling, and is still there afterward" {
  var trip = Trip(steep_straight, 1)
  while not trip.engine.is_boiling { trip.tick() }
  while trip.engine.is_boiling {
    expect_nothing_happens(trip)
    trip.tick()
  }

  expect trip.floor_it()
}

test "it can't be pressed in a turnout or on the way in or out, and is lost at the next" {
  var trip = Trip(cowbell_saddle, 1)

  // The heater keeps it from boiling, which would be another reason to refuse.
  trip.engine.switch_heater()
  trip.signal()
  while trip.van.maneuver is :signaling(_) { trip.tick() }
  while trip.van.maneuver != :driving {
    expect_nothing_happens(trip)
    if trip.traffic.line[0].is_alongside() { trip.signal() }
    trip.tick()
  }

  expect trip.can_floor_it()
  trip.signal()
  drive_to(edit trip, 420)
  expect trip.floor_it()
  pressed_at = trip.ticks
  while trip.van.maneuver is :signaling(_) {
    expect trip.traffic.is_floored()
    trip.tick()
  }

  expect not trip.traffic.is_floored()
  while not trip.van.is_stopped() { trip.tick() }
  expect trip.traffic.van == 440 * meter
  trip.signal()
  while trip.van.is_stopped() { trip.tick() }
  expect trip.ticks - pressed_at < 10 * second and trip.speed() == 22
  expect_nothing_happens(trip)
}

// Zuzu's motorcycle needs 18 m, and 21 m beside a floored van. The clear road ends at 93 m.
test "during an overtake it has to wait only if the overtaker couldn't finish beside a faster van" {
  (meters, has_room) = each((70, true), (74, false))
  var trip = Trip(cowbell_saddle, 1)
  drive_to(edit trip, meters)
  trip.wave(0)
  expect trip.is_overtaking(0) and trip.can_floor_it() == has_room
  while not trip.can_floor_it() {
    expect_nothing_happens(trip)
    trip.tick()
  }

  expect trip.is_overtaking(0) and trip.floor_it() and dial(trip) == 22
  while trip.is_overtaking(0) { trip.tick() }
  expect trip.guests[0].is_thankful()
}

test "a gap that would do at the usual speed is too short beside a floored van" {
  var trip = Trip(cowbell_saddle, 1)
  drive_to(edit trip, 74)
  expect status_of(trip, 0) == :has_room(18)
  expect trip.floor_it() and status_of(trip, 0) == :needs(21)
  trip.wave(0)
  expect trip.take_events() == [:refused(0)]
}

test "each pass of a tour has just one, and it's back when the pass is started again" {
  var tour = Tour(417)
  for is_used in [true, false, true] {
    var trip = tour.next_trip()
    expect trip.can_floor_it() and not trip.traffic.is_floored()
    if is_used {
      expect trip.floor_it() and trip.traffic.floored_ticks == 10 * second
      run(edit trip, 10)
      expect not trip.can_floor_it() and tour.next_trip().can_floor_it()
    }

    tour = tour.after(driven_to_the_top(trip, :plays_well))
  }
}

// This keeps its own count of the ten seconds, and looks at where the overtaker and the cars are.
test "however it's played, it costs 10 degrees once, adds half to the speed, and leaves every overtake safe" {
  set_time_limit(120s)
  seed = each(0..40)
  var rng = random.new(seed)
  var trip = each(Trip(cowbell_saddle, seed), Trip(old_kettle, seed), crowded_trip(1, 6))
  eager_from = rng.below(trip.route.summit())
  var ticks_left = 0, payments = 0, end_of_clear_road = 0
  while not trip.is_over() {
    (heat, was_overtaking) = (trip.engine.heat, trip.traffic.overtake is not none)
    clear_to = trip.traffic.van + trip.traffic.clear_road()
    if trip.traffic.van > eager_from and rng.below(2) == 0 {
      _ = trip.floor_it()
    } else {
      play_at_random(edit trip, edit rng)
    }

    if trip.engine.heat > heat {
      payments += 1
      expect payments == 1 and trip.engine.heat == min(heat + 10_000, 120_000)
      ticks_left = 10 * second
    }

    if trip.engine.is_boiling or trip.van.maneuver is :pulling_in(_) { ticks_left = 0 }
    usual = trip.van.speed(trip.route, trip.traffic.van)
    (from, speed) = (trip.traffic.van, if ticks_left > 0 { usual * 3 / 2 } else { usual })
    expect trip.speed() == speed
    trip.tick()
    expect trip.traffic.van == from + speed
    ticks_left = if trip.engine.is_boiling { 0 } else { max(0, ticks_left - 1) }

    if not was_overtaking { end_of_clear_road = clear_to }
    overtake = trip.traffic.overtake else continue
    nose = trip.traffic.van + overtake.lead()
    expect nose <= end_of_clear_road
    expect trip.traffic.oncoming.all(
      car => car.at > nose or car.tail() < nose - overtake.kind.length
    )
  }
}

// Adds up every figure that's on a tag at any tick, and gives the time and the score too.
fn totals_of_good_play(take trip: Trip) -> (Int, Int, Int) {
  var figures = 0
  while not trip.is_over() {
    trip.tick()
    if trip.ticks % second == 0 { _ = play_well(edit trip, :plays_well) }
    figures += sum_of_tags(trip)
  }

  (figures, trip.time_taken, score.points(trip))
}

test "four trips on which it's never pressed have exactly these tags, times and scores" {
  expect totals_of_good_play(Trip(cowbell_saddle, 1)) == (600_427, 7891, 1072)
  expect totals_of_good_play(Trip(larch_gap, 1)) == (1_042_818, 11_369, 1520)
  expect totals_of_good_play(Trip(old_kettle, 1)) == (1_206_372, 15_108, 2132)
  expect totals_of_good_play(Tour(417).next_trip()) == (375_727, 8385, 1092)
}
