fn shake_for(edit kitchen: Kitchen, seconds: Int) {
  for _ in 0..seconds * second {
    for cupboard in Cupboard.all { _ = kitchen.shake(cupboard, 1) }
  }
}

fn doors(kitchen: Kitchen) -> List<Door> { Cupboard.all.map(cupboard => kitchen.door(cupboard)) }

test "a door rattles, then opens, and then drops something every three seconds" {
  var kitchen = Kitchen()
  shake_for(edit kitchen, 22)
  expect doors(kitchen) == [:rattling, :shut, :shut]
  shake_for(edit kitchen, 14)
  expect doors(kitchen) == [:open, :shut, :rattling] and kitchen.losses() == 0
  shake_for(edit kitchen, 4)
  expect kitchen.stock(:teacups) == 2
  shake_for(edit kitchen, 100)
  expect kitchen.losses() == 12
}

test "drumming on one door shakes the others open" {
  var kitchen = Kitchen()
  for _ in 0..16 { kitchen.slam(:eggs) }
  expect doors(kitchen) == [:open, :shut, :open]
}

test "an empty cupboard that's been shut stays quiet" {
  var kitchen = Kitchen()
  shake_for(edit kitchen, 46)
  expect kitchen.stock(:teacups) == 0
  kitchen.slam(:teacups)
  for _ in 0..10 { kitchen.slam(:eggs) }
  expect kitchen.door(:teacups) == :shut
}
