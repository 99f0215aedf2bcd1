// What stands beside the road, and where.
import ../rules/route { Landscape, Turnout }
import ../rules/units { meter, to_meters }
import ./course { Course, Pose }
import ./space { Color, Point, hex, noise, point, scatter }
import ./terrain { Facet }

pub type Shape =
  | tree(height: F64, color: Color)
  | rock(size: F64, seed: Int)
  | flowers(Color)
  | fence(to: Point)
  | bunting(to: Point)
  | parking_sign
  | cow(Pose)
  | trough(Pose)
  | hut(Pose)

pub data Prop { place: Point, shape: Shape }

// How thick the woods are, how far up the climb they reach, and their two colors.
table woods(landscape: Landscape) -> (F64, F64, Int, Int) {
  :meadow  => (0.3, 1.6, 0x2b7a4e, 0x4d9a4c)
  :forest  => (0.55, 1.6, 0x2f6b4c, 0xf0a428)
  :glacier => (0.34, 0.95, 0x27594e, 0x6d9c93)
}

pub fn build(course: Course, facets: [Facet]) -> List<Prop> {
  landmarks = summit(course) + crags(course)
  var props = fence(course) + landmarks
  for turnout in course.route.turnouts() { props.append(turnout_props(course, turnout)) }
  for number, facet in facets {
    if landmarks.any(landmark => (landmark.place - facet.middle).length() < 9.0) { continue }
    if wild_shape(course.route.landscape, facet, number * 5) is some(shape) {
      props.push(Prop { place: facet.middle, shape })
    }
  }

  props
}

// Nothing tall grows just below the road, where it would hide the traffic.
fn wild_shape(landscape: Landscape, facet: Facet, seed: Int) -> Shape? {
  if -20.0 < facet.left < 8.0 or facet.left > 27.0 { return none }

  (thickness, tree_line, dark, light) = woods(landscape)
  (luck, variety) = (scatter(seed), scatter(seed + 1))
  grove = 2.6 * noise(facet.middle.x / 30.0, facet.middle.y / 30.0) - 0.4
  if luck < thickness * grove * min(1.0, 1.0 - facet.climb / tree_line) {
    return :tree(4.5 + 4.0 * scatter(seed + 2), hex(if variety < 0.5 { dark } else { light }))
  }

  if luck > 0.94 { return :rock(0.8 + 1.6 * variety, seed) }
  if landscape == :glacier { return none }
  if luck > 0.84 {
    return :flowers(hex(if variety < 0.5 { 0xfffbe8 } else { 0xffd84a }))
  }

  grazing = Pose { origin: facet.middle, forward: point(1.0, 0.0, 0.0), left: point(0.0, 1.0, 0.0) }
  if luck > 0.805 and landscape == :meadow { :cow(grazing.turned(-variety)) } else { none }
}

// A crag makes each bend blind.
fn crags(course: Course) -> List<Prop> {
  var props = List<Prop>()
  for bend in course.route.bends() {
    for (along, left, size) in [
      (0.0, 12.5, 7.5), (-7.0, 9.5, 4.2), (7.5, 10.0, 5.0), (2.0, -7.6, 1.7),
    ] {
      props.push(Prop {
        place: course.place(to_meters(bend) + along, left: left),
        shape: :rock(size, props.size * 9),
      })
    }
  }

  props
}

// It runs along the top of the cliff.
fn fence(course: Course) -> List<Prop> {
  edge = point(0.0, -10.6, 0.0)
  List.filled_by(course.route.summit() / meter / 4 + 70, i => {
    at = F64(i * 4 - 120)
    Prop { place: course.place(at) + edge, shape: :fence(course.place(at + 4.0) + edge) }
  })
}

fn turnout_props(course: Course, turnout: Turnout) -> List<Prop> {
  at = to_meters(turnout.at)
  sign = Prop { place: course.place(at + 8.0, left: -8.0), shape: :parking_sign }
  trough = course.pose(at + 5.0, left: -8.6)
  if turnout.stop == :spring {
    [sign, Prop { place: trough.origin, shape: :trough(trough) }]
  } else {
    [sign]
  }
}

fn summit(course: Course) -> List<Prop> {
  at = to_meters(course.route.summit())
  hut = course.pose(at + 16.0, left: 9.0)
  [
    Prop { place: course.place(at, left: 4.8), shape: :bunting(course.place(at, left: -4.8)) },
    Prop { place: hut.origin, shape: :hut(hut) },
  ]
}
