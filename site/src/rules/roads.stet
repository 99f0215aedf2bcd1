// The seven roads of a tour, which its number alone settles. A saved tour keeps just that number,
// so any change to what's drawn here, or to the order of the draws, changes every player's roads.
import random { Rng }
import ./route { Landscape, Leg, Route, Slope }
import ./units { meter, second }

pub const passes_in_tour = 7
pub const highest_tour_number = 99_999

pub type TourNumber = Int where 1 <= it <= highest_tour_number

// Only digits will do, though there may be spaces around them.
pub fn read_tour_number(typed: Str) -> TourNumber? {
  TourNumber.of(try typed.trim().parse_digits(10))
}

// Which of a tour's passes it is, counting from 0.
pub type PassIndex = Int where 0 <= it < passes_in_tour

// Each thing that's left to chance has dice of its own, so that none of them can sway another.
pub type Draw = names | drivers | road(PassIndex) | traffic(PassIndex)

pub fn dice_for(number: TourNumber, draw: Draw) -> Rng {
  random.stream(number, match draw {
    :names => 0
    :drivers => 1
    :road(pass_index) => 10 + pass_index
    :traffic(pass_index) => 20 + pass_index
  })
}

// These are in meters.
const shortest_straight = 35
const long_straight = 80
const longest_straight = 100
const longest_run_of_bends = 200
const least_turnout_gap = 100

const straight_lengths: List<Int> = List.filled_by(14, i => shortest_straight + 5 * i)

const places: List<(Text, Landscape)> = [
  ("Buttercup Col", :meadow), ("Marmot's Rest", :meadow), ("Haymaker Hill", :meadow),
  ("The Goat Stairs", :meadow), ("Cheese Ridge", :meadow), ("Gentian Gate", :meadow),
  ("Yodel Top", :meadow), ("Clover Shoulder", :meadow),
  ("Cuckoo Notch", :forest), ("Sawmill Rise", :forest), ("Badger's Elbow", :forest),
  ("Pinecone Pass", :forest), ("Owl Hollow", :forest), ("The Long Sigh", :forest),
  ("Toadstool Gap", :forest), ("Woodsmoke Col", :forest),
  ("Cold Shoulder", :glacier), ("The Icebox", :glacier), ("Chilblain Col", :glacier),
  ("Ibex Ladder", :glacier), ("Mitten Saddle", :glacier), ("Frostbite Notch", :glacier),
  ("Clutch's End", :glacier), ("The White Tooth", :glacier),
]

pub fn drivers_on(pass_index: PassIndex) -> Size { 10 + 2 * pass_index }

pub fn road(number: TourNumber, pass_index: PassIndex) -> Route {
  // So its tags never turn green, and it has no place in the logbook.
  claim result.classic is none

  var name_dice = dice_for(number, :names), rng = dice_for(number, :road(pass_index))
  (title, landscape) = name_dice.sample(places, passes_in_tour)[pass_index]
  var legs = List<Leg>()
  for meters in draw_straights(500 + 50 * pass_index, edit rng) {
    legs.push(Leg { meters, slope: draw_slope(pass_index, edit rng) })
  }

  lay_cobbles(edit legs, edit rng)
  dig_turnouts(edit legs, edit rng)
  Route {
    title,
    landscape,
    drivers: drivers_on(pass_index),
    daylight: daylight_for(legs),
    oncoming_gap: (17 - pass_index) * second,
    legs,
  }
}

// The first is a long one, so that whoever has followed the van can be waved past at once.
fn draw_straights(length: Int, edit rng: Rng) -> List<Int> {
  var straights = List<Int>(), left = length, run = longest_run_of_bends
  while left > 0 {
    choices = straight_lengths.filter(meters => can_finish(left - meters, run_after(run, meters)))
    meters = choices[rng.below(choices.size)]
    straights.push(meters)
    (left, run) = (left - meters, run_after(run, meters))
  }

  straights
}

// A run is the road that has gone by since the last long straight.
fn run_after(run: Int, meters: Int) -> Int {
  if meters >= long_straight { 0 } else { run + meters }
}

// Whether this much road can still be laid within the limits, after a run of this length.
fn can_finish(left: Int, run: Int) -> Bool {
  run <= longest_run_of_bends
    and (left == 0
      or shortest_straight <= left <= longest_run_of_bends - run
      or long_straight <= left <= longest_straight
      or left >= long_straight + shortest_straight)
}

fn draw_slope(pass_index: PassIndex, edit rng: Rng) -> Slope {
  roll = rng.below(100)
  if roll < 15 + 9 * pass_index {
    :steep
  } else if roll < 60 + 5 * pass_index {
    :steady
  } else {
    :gentle
  }
}

fn lay_cobbles(edit legs: [Leg], edit rng: Rng) {
  surely = rng.below(legs.size)
  for i in 0..legs.size {
    if i == surely or rng.below(6) == 0 { legs[i].surface = :cobbles }
  }
}

// Each goes on the first straight whose middle is 100 to 200 m beyond the last turnout, or more.
// Those middles are at most 100 m apart, so no gap is over 300 m.
fn dig_turnouts(edit legs: [Leg], edit rng: Rng) {
  var dug = List<Int>(), start = 0, due = draw_turnout_gap(edit rng)
  for i in 0..legs.size {
    middle = start + legs[i].meters * meter / 2
    start += legs[i].meters * meter
    if middle < due { continue }

    legs[i].stop = if rng.below(4) == 0 { :spring } else { :lay_by }
    dug.push(i)
    due = middle + draw_turnout_gap(edit rng)
  }

  legs[dug[rng.below(dug.size)]].stop = :spring
}

fn draw_turnout_gap(edit rng: Rng) -> Int { (least_turnout_gap + rng.below(101)) * meter }

// The time at full momentum, plus a quarter. It's added up in parts of a tick that each slope's
// speed divides, so that it's rounded just once.
fn daylight_for(legs: [Leg]) -> Int {
  parts_of_tick = Slope.gentle.top_speed * Slope.steady.top_speed * Slope.steep.top_speed
  parts = legs.sum(leg => leg.meters * meter * (parts_of_tick / leg.slope.top_speed))
  (5 * parts).ceil_div(4 * parts_of_tick * second) * second
}
