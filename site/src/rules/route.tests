test "the view shrinks toward a bend, and opens just before it" {
  sights = [0, 60, 82, 83, 460].map(meters => cowbell_saddle.sight_from(meters * meter) / meter)
  expect sights == [95, 35, 13, 57, 100]
}

test "Cowbell Saddle is laid out as its legs say" {
  expect cowbell_saddle.summit() == 510 * meter
  expect cowbell_saddle.turnouts()
    == [Turnout { at: 295 * meter, stop: :spring }, Turnout { at: 440 * meter, stop: :lay_by }]
  expect [-9, 229, 230, 600].map(meters => cowbell_saddle.leg_at(meters * meter).slope)
    == [:gentle, :steady, :steep, :steady]
}
