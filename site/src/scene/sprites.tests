import ../rules/route { cowbell_saddle }
import ../rules/tour { Tour }
import ../rules/trip { run, run_ticks }
import ../rules/units { meter, second }

test "an oncoming car is drawn only once it's nearer than the horizon" {
  course = Course(cowbell_saddle)
  var traffic = Traffic(60 * meter)
  traffic.send_oncoming(0)
  for _ in 0..300 { _ = traffic.advance(0, 0) }
  expect oncoming(course, traffic).is_empty()
  for _ in 0..100 { _ = traffic.advance(0, 0) }
  expect (oncoming(course, traffic)[0].pose.origin - course.place(46.0, left: lane)).length() < 0.01
}

test "an overtaker is drawn in the other lane while it's beside the van" {
  course = Course(cowbell_saddle)
  var trip = Trip(cowbell_saddle, 1)
  run(edit trip, 10)
  trip.wave(0)
  run_ticks(edit trip, 36)
  beside_van = course.place(to_meters(trip.traffic.van), left: lane)
  expect (followers(course, trip)[0].pose.origin - beside_van).length() < 0.2
}

test "the quickest overtakers pull out without clipping the truck in front" {
  (kind, half_width) = each((Kind.motorcycle, 0.6), (Kind.roadster, 1.07))
  var traffic = Traffic(100 * meter)
  for newcomer in [Kind.milk_truck, kind] { traffic.join(newcomer) }
  for _ in 0..15 * second { _ = traffic.advance(0, 0) }
  expect traffic.wave(1) == :go

  // The truck's tail is 15 m behind the van's nose, and its side is 0.5 m from the center line.
  while traffic.overtake is some(overtake) and overtake.lead() < 0 {
    if overtake.lead() > -15 * meter { expect overtaking_offset(overtake) - half_width > -0.5 }
    _ = traffic.advance(0, 0)
  }
}

test "those who follow you onto the next pass keep their paint, though the first has got past" {
  var trip = Tour(417).next_trip()
  run(edit trip, 8)
  trip.wave(0)
  while not trip.is_over() { trip.tick() }
  looks = [trip, Tour(417).after(trip).next_trip()].map(
    it => followers(Course(it.route), it).map(sprite => sprite.parts)
  )
  expect trip.guests[0].way == :overtook and looks[0] == looks[1]
}
