import ./units { clock_text }

fn roads_of(number: TourNumber) -> List<Route> {
  List.filled_by(passes_in_tour, pass_index => road(number, pass_index))
}

fn meters_of(route: Route, slope: Slope) -> Int {
  route.legs.filter(leg => leg.slope == slope).sum(leg => leg.meters)
}

test "tour 417 runs from 500 m and 10 drivers to 800 m and 22, and tour 418 has other roads" {
  roads = roads_of(417)
  expect roads.map(route => route.summit() / meter) == [500, 550, 600, 650, 700, 750, 800]
  expect roads.map(route => route.drivers) == [10, 12, 14, 16, 18, 20, 22]
  expect roads.map(route => route.oncoming_gap / second) == [17, 16, 15, 14, 13, 12, 11]
  for pass_index, other in roads_of(418) { expect other.legs != roads[pass_index].legs }
}

test "200 m of gentle road, 200 m of steady and 100 m of steep start the clock at 2:39" {
  slopes = [Slope.gentle, Slope.steady, Slope.steep, Slope.gentle, Slope.steady]
  expect clock_text(daylight_for(slopes.map(slope => Leg { meters: 100, slope }))) == "2:39"
}

test "daylight that comes to a whole second isn't rounded up" {
  // 84 m at 4.2 m/s take 20 s.
  expect daylight_for([Leg { meters: 84, slope: :gentle }]) == 25 * second
  expect daylight_for([Leg { meters: 85, slope: :gentle }]) == 26 * second
}

// The limits are written out here as numbers, so that they don't change if the code's do.
fn expect_limits_are_kept(route: Route, pass_index: Int) {
  expect route.summit() == (500 + 50 * pass_index) * meter and route.drivers == 10 + 2 * pass_index
  expect route.oncoming_gap == (17 - pass_index) * second and route.classic is none
  expect route.legs.any(leg => leg.surface == :cobbles) and route.legs[0].meters >= 80

  var gone_by = 0
  for leg in route.legs {
    gone_by = if leg.meters >= 80 { 0 } else { gone_by + leg.meters }
    expect 35 <= leg.meters <= 100 and gone_by <= 200
  }

  turnouts = route.turnouts()

  // No rule sets this limit, but it's the most that the map is tested with.
  expect turnouts.size <= 6
  expect turnouts.any(turnout => turnout.stop == :spring)
  expect turnouts[0].at <= 300 * meter
  expect route.summit() - turnouts[turnouts.size - 1].at <= 300 * meter
  for i in 1..turnouts.size {
    expect 100 * meter <= turnouts[i].at - turnouts[i - 1].at <= 300 * meter
  }

  // The van does 4.2, 3.96 and 3.48 m/s.
  flat_out = F64(meters_of(route, :gentle)) / 4.2
    + F64(meters_of(route, :steady)) / 3.96
    + F64(meters_of(route, :steep)) / 3.48
  rounding = F64(route.daylight / second) - 1.25 * flat_out
  expect route.daylight % second == 0 and -1e-9 < rounding < 1.0 - 1e-9
}

test "every road of all 99,999 tours keeps the limits, and no tour has a name twice" {
  set_time_limit(300s)
  for number in 1..=99_999 {
    roads = roads_of(number)
    for pass_index, route in roads { expect_limits_are_kept(route, pass_index) }
    expect Set.of(roads.map(route => route.title)).size == 7
  }
}

test "over tours 1 to 100, each pass is steeper than the last, and has every landscape" {
  var last_grade = 0
  for pass_index in 0..passes_in_tour {
    roads = List.filled_by(100, i => road(i + 1, pass_index))
    rise = roads.sum(route => route.legs.sum(leg => leg.meters * leg.slope.percent))
    grade = rise / (500 + 50 * pass_index)
    expect grade > last_grade and Set.of(roads.map(route => route.landscape)).size == 3
    last_grade = grade
  }
}

// Saved tours, and friends' scores, rely on a number's roads never changing.
test "tour 417 starts on Mitten Saddle, which has exactly these legs" {
  first = road(417, 0)
  expect (first.title, first.landscape, first.daylight) == ("Mitten Saddle", :glacier, 163 * second)
  expect first.legs == [
    Leg { meters: 95, slope: :gentle },
    Leg { meters: 100, slope: :gentle },
    Leg { meters: 45, slope: :gentle, stop: :spring },
    Leg { meters: 85, slope: :steep },
    Leg { meters: 40, slope: :steep },
    Leg { meters: 75, slope: :steep },
    Leg { meters: 60, slope: :steady, surface: :cobbles, stop: :lay_by },
  ]
}

test "a tour's number is a whole number from 1 to 99999, and nothing else" {
  expect ["1", "417", " 417 ", "99999"].map(read_tour_number) == [1, 417, 417, 99_999]
  refused = ["0", "100000", "4.5", "abc", "-4", "+4", "4 17", "1e3", "1,000", "9".repeat(30)]
  expect refused.all(typed => read_tour_number(typed) is none)
}
