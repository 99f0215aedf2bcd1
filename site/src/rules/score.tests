// These play whole trips, so they also check that each pass can be won, and can be lost.
import ./careful { driven_to_the_top }
import ./route { Route, cowbell_saddle, larch_gap, old_kettle }
import ./trip { drive_to }

fn finished(route: Route, seed: Int, is_played_well: Bool) -> Trip {
  driven_to_the_top(Trip(route, seed), if is_played_well { :plays_well } else { :does_nothing })
}

test "a good player can earn every sticker on every pass" {
  trip = finished(each(cowbell_saddle, larch_gap, old_kettle), each(0..4), true)
  expect stickers(trip) == Sticker.all
}

test "a player who does nothing earns no stickers and no thanks" {
  trip = finished(each(cowbell_saddle, larch_gap, old_kettle), 1, false)
  expect stickers(trip).is_empty() and thanks(trip) == 0
  expect reputation(trip) == "A Rolling Roadblock"
}

test "the points add up" {
  idle = finished(cowbell_saddle, 1, false)
  expect tallies(idle).map(tally => tally.detail)
    == ["11 of 50", "0 s to spare", "12 things", "4 times"]
  expect points(idle) == 220 + 0 - 180 - 160

  good = finished(cowbell_saddle, 1, true)
  expect tallies(good).map(tally => tally.detail)
    == ["49 of 50", "23 s to spare", "0 things", "0 times"]
  expect points(good) == 980 + 92
}

test "a van that's over the top by sunset is home by dusk, though an overtake ends after it" {
  // A long stop at the spring leaves a second and a half of daylight for the last meter.
  var trip = Trip(cowbell_saddle, 2)
  trip.engine.switch_heater()
  trip.signal()
  while trip.ticks < 88 * second { trip.tick() }
  trip.engine.switch_heater()
  trip.signal()
  drive_to(edit trip, 509)

  milk_truck = trip.traffic.line[0].number
  trip.wave(milk_truck)
  drive_to(edit trip, 510)
  to_spare = 155 * second - trip.ticks
  while not trip.is_over() { trip.tick() }
  expect trip.guests[milk_truck].way == :overtook and trip.ticks > trip.route.daylight
  expect stickers(trip).has(:daylight) and trip.daylight_left() == to_spare
}
