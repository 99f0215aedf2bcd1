// A player for the tests, who presses things without looking.
import random { Rng }
import ./cast { deal_newcomers }
import ./guest { Straggler }
import ./roads { PassIndex, TourNumber, road }
import ./trip { Trip }

pub fn play_at_random(edit trip: Trip, edit rng: Rng) {
  match rng.below(400) {
    0..=19 => trip.wave(rng.below(trip.guests.size + 1))
    20 => trip.signal()
    21 => trip.engine.switch_heater()
    22 => _ = trip.engine.pour()
    // This is rarer, or it would always be used before there was a line.
    23 if rng.below(10) == 0 => _ = trip.floor_it()
    else => return
  }
}

// A pass of a tour, which everyone from the pass before has followed the van onto.
pub fn crowded_trip(number: TourNumber, pass_index: PassIndex) -> Trip {
  var rng = random.new(number)
  route = road(number, pass_index)
  following = deal_newcomers(route.drivers - 2, [], 0, edit rng)
  newcomers = deal_newcomers(route.drivers, following, 0, edit rng)
  Trip.at_foot(route, following.map(driver => Straggler { driver, spent: 60 }), newcomers, 2, rng)
}
