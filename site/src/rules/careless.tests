// A player for the tests, who presses things without looking.
import random { Rng }
import ./trip { Trip }

pub fn play_at_random(edit trip: Trip, edit rng: Rng) {
  match rng.below(400) {
    0..=19 => trip.wave(rng.below(trip.guests.size + 1))
    20 => trip.signal()
    21 => trip.engine.switch_heater()
    22 => _ = trip.engine.pour()
    else => return
  }
}
