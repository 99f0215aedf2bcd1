import ../rules/route { cowbell_saddle }
import ../rules/trip { run, run_ticks }

test "a driver who has overtaken drives on from where the overtake ended, and into the cloud" {
  course = Course(cowbell_saddle)
  var trip = Trip(cowbell_saddle, 1)
  run(edit trip, 10)
  trip.wave(0)
  while trip.traffic.overtake?.ticks_left != 1 { trip.tick() }
  last_seen = sprites.followers(course, trip)[0].middle()

  trip.tick()
  event = trip.take_events().last() else panic("the overtake should have ended")
  happening = Happening { event, tick: trip.ticks, van: trip.traffic.van }
  expect (sprites_for(course, trip, happening)[0].middle() - last_seen).length() < 0.3
  expect speech(trip, event) == ("Thank you! ♥", pills.plain)

  run_ticks(edit trip, lifetime)
  expect sprites_for(course, trip, happening).is_empty()
}

test "a driver whose patience is ended by a false wave honks, and answers the next one in words" {
  var trip = Trip(cowbell_saddle, 1)
  run_ticks(edit trip, 43 * second / 2)
  for words in ["HONK! HONK!", "Not in that gap!"] {
    while trip.traffic.answer(0) != :too_short { trip.tick() }
    _ = trip.take_events()
    trip.wave(0)
    expect trip.take_events().filter_map(event => speech(trip, event)) == [(words, pills.red)]
    run(edit trip, 1)
  }
}
