// The mountainside, as flat-shaded triangles on either side of the road.
import ../rules/route { Landscape }
import ../rules/units { meter, to_meters }
import ./course { Course, overrun }
import ./painter { Painter, shaded }
import ./space { Color, Point, ease, hex, noise, point, scatter }

const column_width = 8

// The mountain's cross-section, from the valley to beyond the ridge. Each row has its distance to
// the left of the road, its height, and how much that height varies.
const rows: List<(F64, F64, F64)> = [
  (-100.0, -52.0, 16.0), (-72.0, -42.0, 16.0), (-53.0, -33.0, 15.0), (-39.0, -26.0, 14.0),
  (-27.0, -20.0, 13.0), (-17.5, -13.0, 13.0),
  (-11.5, 0.0, 0.0), (6.5, 0.0, 0.0),
  (12.0, 1.0, 3.5), (19.0, 1.5, 7.0), (27.0, 0.0, 12.0), (42.0, -12.0, 8.0), (70.0, -40.0, 10.0),
]

// `left` is roughly how far it is from the road, and `climb` runs from 0 at the start to 1 at the
// top.
pub data Facet {
  corners: [Point; 3],
  middle: Point,
  normal: Point,
  color: Color,
  left: F64,
  climb: F64,
}

// The color of the ground at the start, halfway up and at the summit.
table ground_colors(landscape: Landscape) -> (Int, Int, Int) {
  :meadow  => (0x7dbb58, 0x93c45c, 0xb4c873)
  :forest  => (0x6f9f55, 0xa9a856, 0xc9a96a)
  :glacier => (0x86a072, 0xc5d8e2, 0xe2f0ff)
}

pub fn build(course: Course) -> List<Facet> {
  var facets = List<Facet>()
  for meters in -overrun
      ..course.route.summit() / meter + overrun - 2 * column_width by column_width {
    climb = F64(meters) / to_meters(course.route.summit())
    for row in 0..rows.size - 1 {
      (a, b) = (corner(course, meters, row), corner(course, meters + column_width, row))
      (d, c) = (corner(course, meters, row + 1), corner(course, meters + column_width, row + 1))
      left = (rows[row].0 + rows[row + 1].0) / 2.0
      facets.push(facet(course.route.landscape, [a, b, c], left, climb))
      facets.push(facet(course.route.landscape, [a, c, d], left, climb))
    }
  }

  facets
}

fn corner(course: Course, meters: Int, row: Int) -> Point {
  (left, height, variation) = rows[row]
  seed = meters * 31 + row * 3
  bump = 0.7 * noise(F64(meters) / 38.0, left / 30.0) + 0.3 * scatter(seed)
  jitter = (scatter(seed + 1) - 0.5) * min(variation, 4.0)
  course.place(F64(meters)) + point(jitter, left + jitter * 0.5, height + variation * bump)
}

fn facet(landscape: Landscape, corners: [Point; 3], left: F64, climb: F64) -> Facet {
  [a, b, c] = corners
  middle = (a + b + c) / 3.0
  normal = (b - a).cross(c - a).normalize_or_zero()
  (low, halfway, high) = ground_colors(landscape)
  patchy = climb + 0.5 * (noise(middle.x / 22.0, middle.y / 22.0) - 0.5)
  ground =
    hex(low).mix(hex(halfway), ease(0.1, 0.5, patchy)).mix(hex(high), ease(0.45, 0.85, patchy))

  // Nothing grows on the steepest faces.
  color = shaded(ground.mix(hex(0x9f9b98), ease(0.78, 0.62, normal.z)), normal)
  Facet { corners, middle, normal, color, left, climb }
}

pub fn draw(painter: Painter, facets: [Facet]) {
  camera = painter.camera
  var showing = List<(F64, Int)>()
  for i, facet in facets {
    is_facing = facet.normal.dot(camera.eye - facet.middle) > 0.0
    if is_facing and camera.sees(facet.middle, 22.0) {
      showing.push((camera.depth(facet.middle), i))
    }
  }

  showing.sort_with((a, b) => a.0 > b.0)
  for (_, i) in showing { draw_facet(painter, facets[i]) }
}

// It's drawn a little too large, or hairline cracks would show between it and its neighbors.
fn draw_facet(painter: Painter, facet: Facet) {
  growth = 1.0 + 0.7 / painter.camera.scale(facet.middle)
  corners = facet.corners.map(place => painter.camera.project(facet.middle.mix(place, growth)))
  painter.polygon(corners, painter.seen(facet.color, facet.middle))
}
