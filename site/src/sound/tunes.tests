import ../rules/route { cowbell_saddle }
import ../rules/units { second }

test "the engine roars ten times a second while the van is floored, and not before or after" {
  var trip = Trip(cowbell_saddle, 1), roars = List.filled(13, 0)
  for tick in 0..13 * second {
    if tick == second + 1 { expect trip.floor_it() }
    trip.tick()
    if for_tick(trip).has(roar[0]) { roars[tick / second] += 1 }
  }

  expect roars == [0] + List.filled(10, 10) + [0, 0]
}
