// The heater and the jug, on whole trips.
import random
import ../careless { crowded_trip, play_at_random }
import ../engine { boiling, cold, degree }
import ../route { Route, cowbell_saddle, larch_gap, old_kettle }
import ../score
import ../status { sum_of_tags }
import ../units { to_seconds }

test "once it has boiled over, the van limps for 7.1 s with the heater, and 10.5 s without" {
  (has_heater, seconds) = each((true, "7.1"), (false, "10.5"))
  var trip = Trip(cowbell_saddle, 1)
  while not trip.engine.is_boiling { trip.tick() }
  boiled_at = trip.ticks
  expect to_seconds(boiled_at).to_fixed(2) == "61.43"

  if has_heater { trip.engine.switch_heater() }
  while trip.engine.is_boiling { trip.tick() }
  expect to_seconds(trip.ticks - boiled_at).to_fixed(1) == seconds
  expect 97_900 < trip.engine.heat <= 98_000 and trip.engine.boil_overs == 1
}

// The same tick is run with the heater on and off. A tick of 1.02 °C a second is 17 thousandths.
test "however it's played, the heater takes 1.02 °C a second off a moving van, and none off one that stands" {
  set_time_limit(120s)
  seed = each(0..4)
  var rng = random.new(seed), trip = each(Trip(cowbell_saddle, seed), crowded_trip(seed + 1, 6))
  while not trip.is_over() {
    play_at_random(edit trip, edit rng)
    var switched = copy trip
    switched.engine.switch_heater()
    trip.tick()
    switched.tick()

    heats = (trip.engine.heat, switched.engine.heat)
    (on, off) = if trip.engine.is_heater_on { heats } else { (heats.1, heats.0) }
    if on == cold or off == boiling { continue }
    expect off - on == (if trip.van.is_stopped() { 0 } else { 17 })
  }
}

// A cup is poured and the signal given after this many seconds, and the van has just stopped.
fn stopped_with_one_cup(route: Route, seconds: Int) -> Trip {
  var trip = Trip(route, 1)
  run(edit trip, seconds)
  expect trip.engine.pour()
  trip.signal()
  while not trip.van.is_stopped() { trip.tick() }
  trip
}

fn cups_on_moving_off(take trip: Trip) -> Int {
  while trip.van.is_stopped() { trip.tick() }
  trip.engine.cups
}

test "pulling out in the very tick that the van stops at a spring still fills the jug" {
  var trip = stopped_with_one_cup(cowbell_saddle, 30)
  trip.signal()
  expect cups_on_moving_off(trip) == 2
}

test "a cup that's poured while the van waits to pull out from a spring is made up" {
  var trip = stopped_with_one_cup(cowbell_saddle, 30)

  // It stops at 77.3 s, and this is a second after the next half second.
  while to_seconds(trip.ticks) < 78.5 { trip.tick() }
  trip.signal()
  expect trip.engine.heat / degree == 114 and trip.engine.pour() and trip.engine.heat / degree == 94
  trip.tick()
  expect trip.van.maneuver is :pulling_out(_) and cups_on_moving_off(trip) == 2
}

test "three seconds in the Old Kettle's first turnout, which has no spring, give no water" {
  var trip = stopped_with_one_cup(old_kettle, 20)
  run(edit trip, 3)
  trip.signal()
  expect cups_on_moving_off(trip) == 1
}

fn is_at_spring(trip: Trip) -> Bool {
  trip.van.maneuver is :parked(turnout) | :pulling_out(turnout) and turnout.stop == :spring
}

// This plays at random, but never limps with the heater on, and pulls out from a spring only with a
// full jug that it then leaves alone. It adds up the heat, the cups and the tags' figures of every
// tick, and gives the time and the score too.
fn totals_of_random_play(take trip: Trip) -> List<Int> {
  var rng = random.new(1), heat = 0, cups = 0, figures = 0
  while not trip.is_over() {
    is_hands_off =
      is_at_spring(trip) and (trip.engine.cups < 2 or trip.van.maneuver is :pulling_out(_))
    if not is_hands_off { play_at_random(edit trip, edit rng) }
    is_limping = trip.engine.is_boiling and not trip.van.is_stopped()
    if is_limping and trip.engine.is_heater_on { trip.engine.switch_heater() }
    trip.tick()
    heat += trip.engine.heat
    cups += trip.engine.cups
    figures += sum_of_tags(trip)
  }

  [heat, cups, figures, trip.time_taken, score.points(trip)]
}

test "four trips of random play have exactly these heats, cups, tags, times and scores" {
  expect totals_of_random_play(Trip(cowbell_saddle, 1)) == [718_437_056, 14_185, 830_416, 9125, 428]
  expect totals_of_random_play(Trip(larch_gap, 1)) == [1_308_355_302, 3615, 4_511_155, 12_969, 420]
  expect totals_of_random_play(Trip(old_kettle, 1)) == [1_701_540_100, 8765, 2_620_821, 17_818, 820]
  expect totals_of_random_play(crowded_trip(417, 6))
    == [1_648_175_545, 15_197, 17_189_356, 18_246, 740]
}
