// A player for the tests, who does the right thing, unless they have a bad habit.
import ./cupboards { Cupboard }
import ./trip { Trip }
import ./units { meter, second }
import ./van { next_turnout }

pub type Habit = plays_well | never_waves | never_pulls_in | does_nothing

pub fn driven_to_the_top(take trip: Trip, habit: Habit) -> Trip {
  while not trip.is_over() {
    trip.tick()
    if habit != :does_nothing and trip.ticks % second == 0 { play_well(edit trip, habit) }
  }

  trip
}

// What a good player would do. They look up about once a second.
fn play_well(edit trip: Trip, habit: Habit) {
  var places = List.filled_by(trip.traffic.line.size, place => place)
  places.retain(place => trip.traffic.answer(place) != :too_short)
  if habit != :never_waves {
    for place in places { trip.wave(trip.traffic.line[place].number) }
  }

  for cupboard in Cupboard.all {
    if trip.kitchen.door(cupboard) != :shut { trip.slam(cupboard) }
  }

  mind_the_engine(edit trip)
  if habit != :never_pulls_in { mind_the_turnouts(edit trip) }
}

fn mind_the_engine(edit trip: Trip) {
  if trip.engine.heat > 115_000 { _ = trip.engine.pour() }
  has_view = trip.route.sight_from(trip.traffic.van) > 45 * meter
  wants_heater = not has_view or (trip.engine.cups == 0 and trip.engine.heat > 110_000)
  if trip.engine.is_heater_on != wants_heater { trip.engine.switch_heater() }
}

fn mind_the_turnouts(edit trip: Trip) {
  if trip.van.maneuver is :parked(_) and trip.traffic.line.is_empty() { trip.signal() }
  turnout = next_turnout(trip.route, trip.traffic.van) else return
  is_near = turnout.at - trip.traffic.van < 16 * meter
  is_needed = trip.traffic.line.size >= 3 or trip.engine.heat - trip.engine.cups * 20_000 > 100_000
  if trip.van.maneuver == :driving and is_near and is_needed { trip.signal() }
}
