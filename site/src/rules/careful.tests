// A player for the tests, who does the right thing, unless they have a bad habit.
import ./cupboards { Cupboard }
import ./trip { Trip }
import ./units { meter, second }
import ./van { next_turnout }

pub type Habit = plays_well | never_waves | never_pulls_in | does_nothing

pub fn driven_to_the_top(take trip: Trip, habit: Habit) -> Trip {
  while not trip.is_over() {
    trip.tick()
    if habit != :does_nothing and trip.ticks % second == 0 { _ = play_well(edit trip, habit) }
  }

  trip
}

// What a good player would do. They look up about once a second. Returns the keys that would do the
// same on the page.
pub fn play_well(edit trip: Trip, habit: Habit) -> List<Text> {
  var keys = List<Text>(), places = List.filled_by(trip.traffic.line.size, place => place)
  places.retain(place => habit != :never_waves and trip.traffic.answer(place) != :too_short)
  for place in places {
    trip.wave(trip.traffic.line[place].number)
    keys.push("{place + 1}")
  }

  for cupboard in Cupboard.all {
    if trip.kitchen.door(cupboard) == :shut { continue }
    trip.slam(cupboard)
    keys.push(cupboard.shortcut)
  }

  if trip.engine.heat > 115_000 and trip.engine.pour() { keys.push("w") }
  if trip.engine.is_heater_on != wants_heater(trip) {
    trip.engine.switch_heater()
    keys.push("e")
  }

  if habit != :never_pulls_in and wants_to_signal(trip) {
    trip.signal()
    keys.push("t")
  }

  keys
}

fn wants_heater(trip: Trip) -> Bool {
  has_view = trip.route.sight_from(trip.traffic.van) > 45 * meter
  not has_view or (trip.engine.cups == 0 and trip.engine.heat > 110_000)
}

fn wants_to_signal(trip: Trip) -> Bool {
  if trip.van.maneuver is :parked(_) { return trip.traffic.line.is_empty() }
  turnout = next_turnout(trip.route, trip.traffic.van) else return false
  is_near = turnout.at - trip.traffic.van < 16 * meter
  is_needed = trip.traffic.line.size >= 3 or trip.engine.heat - trip.engine.cups * 20_000 > 100_000
  trip.van.maneuver == :driving and is_near and is_needed
}
