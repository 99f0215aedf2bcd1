import random
import ./careless { play_at_random }
import ./route { Classic, cowbell_saddle, larch_gap, old_kettle }
import ./trip { run }
import ./units { second }

fn status_after(trip: Trip, seconds: Int) -> Status {
  var later = copy trip
  run(edit later, seconds)
  status_of(later, 0)
}

// Adds up the figures on all the tags.
pub fn sum_of_tags(trip: Trip) -> Int {
  var sum = 0
  for place in 0..trip.traffic.line.size {
    if status_of(trip, place) is :needs(meters) | :has_room(meters) | :out_of_reach(meters) {
      sum += meters
    }
  }

  sum
}

test "a tag is green only on the first pass, and only while there's room" {
  expect status_after(Trip(cowbell_saddle, 1), 10) == :has_room(18)
  expect status_after(Trip(cowbell_saddle, 1), 21) == :needs(18)
  expect status_after(Trip(larch_gap, 1), 10) == :needs(18)
}

test "however it's played, a driver's wait grows just while they aren't shown as going, up to the top" {
  var rng = random.new(each(0..3))
  var trip = Trip(each(cowbell_saddle, larch_gap, old_kettle), rng.below(1000))
  while not trip.is_over() {
    play_at_random(edit trip, edit rng)
    waits = trip.guests.map(guest => guest.waited)
    is_at_top = trip.traffic.van >= trip.route.summit()
    trip.tick()
    for place, follower in trip.traffic.line {
      waited = trip.guests[follower.number].waited - (waits.get(follower.number) else 0)
      expect waited == (if is_at_top or status_of(trip, place).label() == "Going" { 0 } else { 1 })
    }
  }
}

test "on every pass a figure of 99 m is out of reach, until it's come down to 98" (pass: Classic) {
  var trip = Trip(pass.route(), 1), seen = List<Status>()
  for _ in 0..second / 2 {
    trip.tick()
    if seen.last() != status_of(trip, 0) { seen.push(status_of(trip, 0)) }
  }

  expect seen[..2] == [:out_of_reach(99), :needs(98)]
}
