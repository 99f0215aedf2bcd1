import ./units { second }

fn climb_for(edit engine: Engine, seconds: Int, slope: Slope) {
  for _ in 0..seconds * second { engine.climb(slope) }
}

test "a steep climb boils the engine in 25 seconds, and it then takes 11 to recover" {
  var engine = Engine()
  climb_for(edit engine, 24, :steep)
  expect not engine.is_boiling
  climb_for(edit engine, 11, :steep)
  expect engine.is_boiling
  climb_for(edit engine, 1, :steep)
  expect not engine.is_boiling and engine.boil_overs == 1
}

test "the heater cools a steady climb, and cuts the view" {
  var engine = Engine()
  engine.switch_heater()
  climb_for(edit engine, 10, :steady)
  expect engine.heat == 78_200 and engine.limit_sight(90 * meter) == 30 * meter
}

test "the jug has two cups, which aren't wasted on a cool engine" {
  var engine = Engine()
  expect not engine.pour()
  for expected in [true, true, false] {
    climb_for(edit engine, 12, :steep)
    expect engine.pour() == expected
  }

  engine.refill_jug()
  expect engine.pour()
}
