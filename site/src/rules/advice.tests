import ./route { cowbell_saddle, larch_gap }
import ./trip { drive_to }

test "a player who does nothing is warned of each trouble before it comes" {
  var trip = Trip(cowbell_saddle, 1)
  var heard = Set<Text>()
  while not trip.is_over() {
    trip.tick()
    if advice_for(trip) is some(words) { heard.add(words) }
    if trip.kitchen.losses() > 0 {
      expect heard.has("The teacups are rattling. Click their door to shut it.")
    }

    if trip.engine.is_boiling {
      expect heard.has("The radiator is about to boil. Give it some water.")
    }
  }
}

test "the heater is blamed only when it's what hides the road" {
  var trip = Trip(larch_gap, 1)
  trip.engine.switch_heater()
  trip.tick()
  expect about_line(trip) is none
  drive_to(edit trip, 170)
  expect about_line(trip) == "There's a straight ahead, but the heater has steamed up your view."
}
