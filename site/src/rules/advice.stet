// The one thing that the player most needs to be told just now.
import ./cupboards { Cupboard, Door }
import ./engine
import ./trip { Trip }
import ./units { meter }
import ./van { next_turnout }

pub fn advice_for(trip: Trip) -> Text? {
  about_false_wave(trip)
    else about_stop(trip)
    else about_engine(trip)
    else about_cupboards(trip)
    else about_line(trip)
}

fn about_false_wave(trip: Trip) -> Text? {
  number = try trip.just_refused()
  "There wasn't enough clear road for {trip.guests[number].driver.name}."
}

fn about_stop(trip: Trip) -> Text? {
  if trip.van.maneuver is not :parked(_) { return none }
  if trip.traffic.line.is_empty() {
    "That's everyone. Pull out before you lose the light."
  } else {
    "The line is going by, and the engine is cooling."
  }
}

fn about_engine(trip: Trip) -> Text? {
  if trip.engine.is_boiling { return "Boiled over! You'll limp along until it cools." }
  if trip.engine.heat < engine.worrying { return none }
  if trip.engine.cups > 0 { return "The radiator is about to boil. Give it some water." }
  if trip.engine.is_heater_on { none } else { "The radiator is about to boil. Try the heater." }
}

fn about_cupboards(trip: Trip) -> Text? {
  if cupboard_with(trip, :open) is some(cupboard) {
    return "The {cupboard.name} are falling out! Shut their door."
  }

  if not trip.route.teaches() { return none }
  cupboard = try cupboard_with(trip, :rattling)
  "The {cupboard.name} are rattling. Click their door to shut it."
}

fn cupboard_with(trip: Trip, door: Door) -> Cupboard? {
  Cupboard.all.first_where(
    cupboard => trip.kitchen.door(cupboard) == door and trip.kitchen.stock(cupboard) > 0
  )
}

fn about_line(trip: Trip) -> Text? {
  if trip.traffic.line.is_empty() { return none }

  here = trip.traffic.van
  if trip.engine.is_heater_on
      and here + trip.route.sight_from(here) > trip.traffic.horizon + 20 * meter {
    return "There's a straight ahead, but the heater has steamed up your view."
  }

  is_turnout_near =
    next_turnout(trip.route, here) is some(turnout) and turnout.at - here < 45 * meter
  if is_turnout_near and trip.traffic.line.size >= 3 and trip.van.maneuver == :driving {
    return "A turnout is coming up. Pull in to let them all by."
  }

  is_beginner = trip.route.teaches() and trip.guests.all(guest => guest.way is none)
  if is_beginner {
    "When a driver's tag turns green, click them to wave them past."
  } else {
    none
  }
}
