fn car(number: Int, behind: Int) -> Follower { Follower { number, kind: :car, behind } }

fn settled(take line: List<Follower>, is_way_open: Bool, ticks: Int) -> List<Int> {
  for _ in 0..ticks { line = closed_up(line, is_way_open) }
  line.map(follower => follower.behind)
}

test "the line closes up to two meters between bumpers" {
  truck = Follower { number: 0, kind: :milk_truck, behind: 40_000 }
  expect settled([truck, car(1, 80_000)], false, 600) == [7000, 17_000]
}

test "the line rolls by together when the way is open" {
  expect settled([car(0, 7000), car(1, 13_200)], true, 100) == [-7000, -800]
}

test "when the way closes, only a driver who's alongside carries on" {
  expect settled([car(0, 3000), car(1, 9200)], false, 100) == [-11_000, 7000]
}
