import ./units { second }

// A van that can see `meters` ahead, with these vehicles closed up behind it.
fn queue(kinds: [Kind], meters: Int) -> Traffic {
  var traffic = Traffic(meters * meter)
  for kind in kinds { traffic.join(kind) }
  _ = run(edit traffic, 15 * second, speed: 0)
  traffic
}

// Returns the numbers of those who got past. The view never opens up any further.
fn run(edit traffic: Traffic, ticks: Int, speed: VanSpeed = van_top_speed) -> List<Int> {
  var gone = List<Int>()
  for _ in 0..ticks {
    if traffic.advance(speed, 0) is some(departure) { gone.push(departure.number) }
  }

  gone
}

fn order(traffic: Traffic) -> List<Int> { traffic.line.map(follower => follower.number) }

test "a milk truck goes with 57 m of clear road, but not with 56" {
  var short = queue([:milk_truck], 58), enough = queue([:milk_truck], 59)
  expect short.clear_road() == 56 * meter and short.wave(0) == :too_short
  expect enough.wave(0) == :go
}

test "a motorcycle can overtake from behind a truck, and keeps its place until it has" {
  var traffic = queue([:milk_truck, :motorcycle, :car], 45)
  expect traffic.wave(0) == :too_short and traffic.wave(1) == :go

  // It has 17 + 2.4 + 2.5 m to make up, at 190 mm a tick.
  expect run(edit traffic, 114).is_empty() and order(traffic) == [0, 1, 2]
  expect run(edit traffic, 1) == [1] and order(traffic) == [0, 2]
}

test "only one driver overtakes at a time" {
  var traffic = queue([:car, :motorcycle], 100)
  expect traffic.wave(0) == :go and traffic.wave(1) == :wait and traffic.wave(0) == :wait
}

test "a hidden car doesn't shorten the clear road until it comes into view" {
  var traffic = queue([], 60)
  traffic.send_oncoming(0)
  _ = run(edit traffic, 300, speed: 0)
  expect traffic.clear_road() == 58 * meter
  _ = run(edit traffic, 100, speed: 0)
  expect traffic.clear_road() == 44 * meter
}

test "an oncoming car stays on the road until it's 300 m below the van" {
  var traffic = queue([], 60)
  traffic.send_oncoming(7)

  // It starts 102 m up the road, and comes down at 140 mm a tick.
  _ = run(edit traffic, 2872, speed: 0)
  expect traffic.oncoming == [Oncoming { at: -300_080, paint: 7 }]
  _ = run(edit traffic, 1, speed: 0)
  expect traffic.oncoming.is_empty()
}

test "a driver waits for a car that has gone by the van but not them" {
  var traffic = queue([:car], 100)
  traffic.send_oncoming(0)
  _ = run(edit traffic, 770, speed: 0)
  expect traffic.clear_road() == 98 * meter and traffic.wave(0) == :wait
  _ = run(edit traffic, 70, speed: 0)
  expect traffic.wave(0) == :go
}

test "a turnout lets the line by in order, until the van pulls out" {
  var traffic = queue([:wedding, :motorcycle, :bus, :car], 20)
  traffic.enter_turnout()
  expect traffic.wave(0) == :van_is_off_road
  expect run(edit traffic, 210, speed: 0) == [0, 1]
  traffic.leave_turnout()
  expect traffic.berth == :leaving_turnout
  expect run(edit traffic, 5 * second, speed: 0) == [2]
  traffic.leave_turnout()
  expect traffic.berth == :on_road and order(traffic) == [3]
}

test "the tightest overtake still misses a car that was only just hidden" (kind: Kind) {
  var traffic = queue([kind], kind.road_needed(first_slot, 0) / meter + 2)
  traffic.send_oncoming(0)
  while traffic.oncoming[0].at - oncoming_speed > traffic.horizon { _ = traffic.advance(0, 0) }
  expect traffic.wave(0) == :go
  loop {
    departure = traffic.advance(van_top_speed, 0) else continue
    expect 2 * meter <= traffic.oncoming[0].at - departure.at < 4 * meter
    break
  }
}

test "beside a floored van a milk truck needs 64 m, and less as the ten seconds run out" {
  var short = queue([:milk_truck], 65), enough = queue([:milk_truck], 66)
  short.floor_it()
  enough.floor_it()
  expect short.wave(0) == :too_short and enough.wave(0) == :go

  // Its overtake uses 56.28 m, and 2.1 m more for each second of it that's floored.
  for (seconds, meters) in [(6, 64), (2, 61), (1, 59), (1, 57)] {
    _ = run(edit short, seconds * second, speed: 0)
    expect short.road_needed(short.line[0]) == meters * meter
  }
}

// The van can see `meters` ahead, and a car is about to come into view there.
fn queue_with_hidden_car(kind: Kind, meters: Int) -> Traffic {
  var traffic = queue([kind], meters)
  traffic.send_oncoming(0)
  while traffic.oncoming[0].at - oncoming_speed > traffic.horizon { _ = traffic.advance(0, 0) }
  traffic
}

// Floors it at the first chance from `tick` on. Returns how far the overtaker ends up from the car.
fn gap_after_overtake(take traffic: Traffic, tick: Int) -> Int {
  var ticks = 0
  loop {
    if ticks >= tick and not traffic.is_floored() and traffic.has_room_to_floor_it() {
      traffic.floor_it()
    }

    ticks += 1
    departure = traffic.advance(van_top_speed, 0) else continue
    return traffic.oncoming[0].at - departure.at
  }
}

test "the tightest overtake of a floored van misses that car too" (kind: Kind) {
  var traffic = queue_with_hidden_car(kind, kind.road_needed(first_slot, flooring_time) / meter + 2)
  traffic.floor_it()
  expect traffic.wave(0) == :go
  expect 2 * meter <= gap_after_overtake(traffic, 0) < 4 * meter
}

test "however tight an overtake is, flooring it partway leaves the overtaker 2 m from the car" (
  kind: Kind,
) {
  spare = each(0..10)
  var traffic = queue_with_hidden_car(kind, kind.road_needed(first_slot, 0) / meter + 2 + spare)
  expect traffic.wave(0) == :go
  for tick in 0..kind.ticks_to_overtake(first_slot) by 10 {
    expect gap_after_overtake(traffic, tick) >= 2 * meter
  }
}

test "a milk truck that has just pulled out leaves room to floor it with 64 m, but not with 63" {
  var short = queue([:milk_truck], 65), enough = queue([:milk_truck], 66)
  expect short.wave(0) == :go and enough.wave(0) == :go
  expect not short.has_room_to_floor_it() and enough.has_room_to_floor_it()

  // It's 0.91 m short, and each tick takes 0.245 m off its need and 0.07 m off the clear road.
  _ = run(edit short, 5)
  expect not short.has_room_to_floor_it()
  _ = run(edit short, 1)
  expect short.has_room_to_floor_it()
}
