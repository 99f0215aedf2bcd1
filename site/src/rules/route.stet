// A pass, and the three that the game starts with. A road is a list of straight legs, with a blind
// bend at the end of each.
import ./traffic { Sight, longest_sight }
import ./units { meter, second }

// The van can see round a bend once it's this near.
const peeking_distance: Int = 12 * meter

// `warming` is in thousandths of a degree a tick.
pub table Slope | percent: Int | top_speed: Int | warming: Int {
  gentle        | 4            | 70             | 5
  steady        | 9            | 66             | 14
  steep         | 16           | 58             | 27
}

pub type Surface = tarmac | cobbles

// A spring is a turnout where the jug is refilled.
pub table Stop | label: Str {
  lay_by       | "Turnout"
  spring       | "Spring"
}

// A leg's turnout is halfway along it.
pub data Leg { meters: Size, slope: Slope, surface: Surface = :tarmac, stop: Stop? = none }
pub data Turnout { at: Int, stop: Stop }

pub type Landscape = meadow | forest | glacier

// The three passes that never change. `id` names a pass in the saved logbook and on the page, so it
// mustn't change either. A pass that `teaches` has green tags and advice for a beginner.
pub table Classic | id: Literal | teaches: Bool {
  cowbell         | "meadow"    | true
  larch           | "forest"    | false
  kettle          | "glacier"   | false
}

// `oncoming_gap` is the average time between oncoming cars.
pub data Route {
  title: Text,
  classic: Classic? = none,
  landscape: Landscape,
  drivers: Size,
  daylight: Int,
  oncoming_gap: Int,
  legs: List<Leg>,
}

pub const cowbell_saddle = Route {
  title: "Cowbell Saddle",
  classic: :cowbell,
  landscape: :meadow,
  drivers: 10,
  daylight: 155 * second,
  oncoming_gap: 17 * second,
  legs: [
    Leg { meters: 95, slope: :gentle },
    Leg { meters: 45, slope: :steady },
    Leg { meters: 90, slope: :steady },
    Leg { meters: 40, slope: :steep, surface: :cobbles },
    Leg { meters: 50, slope: :steady, stop: :spring },
    Leg { meters: 95, slope: :gentle },
    Leg { meters: 50, slope: :steep, stop: :lay_by },
    Leg { meters: 45, slope: :steady },
  ],
}

pub const larch_gap = Route {
  title: "Larch Gap",
  classic: :larch,
  landscape: :forest,
  drivers: 16,
  daylight: 215 * second,
  oncoming_gap: 13 * second,
  legs: [
    Leg { meters: 80, slope: :gentle },
    Leg { meters: 40, slope: :steady, surface: :cobbles },
    Leg { meters: 55, slope: :steep, stop: :lay_by },
    Leg { meters: 90, slope: :steady },
    Leg { meters: 35, slope: :steep },
    Leg { meters: 50, slope: :steady, stop: :spring },
    Leg { meters: 45, slope: :steady, surface: :cobbles },
    Leg { meters: 90, slope: :steep },
    Leg { meters: 35, slope: :steady },
    Leg { meters: 50, slope: :steep, surface: :cobbles, stop: :lay_by },
    Leg { meters: 100, slope: :gentle },
  ],
}

pub const old_kettle = Route {
  title: "The Old Kettle",
  classic: :kettle,
  landscape: :glacier,
  drivers: 22,
  daylight: 270 * second,
  oncoming_gap: 11 * second,
  legs: [
    Leg { meters: 75, slope: :steady },
    Leg { meters: 35, slope: :steep, surface: :cobbles },
    Leg { meters: 55, slope: :steep, stop: :lay_by },
    Leg { meters: 85, slope: :steep },
    Leg { meters: 50, slope: :steady, surface: :cobbles, stop: :spring },
    Leg { meters: 35, slope: :steep },
    Leg { meters: 95, slope: :steady },
    Leg { meters: 35, slope: :steep, surface: :cobbles },
    Leg { meters: 50, slope: :steep, stop: :lay_by },
    Leg { meters: 80, slope: :steep, surface: :cobbles },
    Leg { meters: 35, slope: :steady },
    Leg { meters: 50, slope: :steep, stop: :spring },
    Leg { meters: 95, slope: :steep },
  ],
}

pub fn Classic.route(self) -> Route {
  match self {
    :cowbell => cowbell_saddle
    :larch => larch_gap
    :kettle => old_kettle
  }
}

pub fn Route.teaches(self) -> Bool {
  // Cowbell Saddle alone does, whatever another road's landscape is.
  claim result == (@classic == :cowbell)

  @classic?.teaches else false
}

pub fn Route.summit(self) -> Int { @legs.sum(leg => leg.meters) * meter }

// The first leg runs on below the start, and the last one beyond the summit.
pub fn Route.leg_at(self, position: Int) -> Leg { @legs[@bends().count(bend => bend <= position)] }

pub fn Route.bends(self) -> List<Int> { List.filled_by(@legs.size - 1, i => @start_of_leg(i + 1)) }

pub fn Route.turnouts(self) -> List<Turnout> {
  var turnouts = List<Turnout>()
  for i, leg in @legs {
    stop = leg.stop else continue
    turnouts.push(Turnout { at: @start_of_leg(i) + leg.meters * meter / 2, stop })
  }

  turnouts
}

fn Route.start_of_leg(self, index: Int) -> Int { @legs[..index].sum(leg => leg.meters) * meter }

// How much road can be seen from `position`, which is as far as the next blind bend.
pub fn Route.sight_from(self, position: Int) -> Sight {
  // Nobody sees round a bend from more than 12 m away.
  claim every bend in @bends() { bend <= position + 12 * meter or position + result <= bend }

  // Nothing but a bend cuts the view short of 100 m.
  claim result == 100 * meter or (result > 12 * meter and @bends().has(position + result))

  bend = @bends().first_where(at => at > position + peeking_distance) else return longest_sight
  min(bend - position, longest_sight)
}
