// The camera, which floats over the valley a little behind the van.
import ./course { Course }
import ./space { Pixel, Point, ease, pixel, point }

// Nothing further off than this many meters is drawn.
pub const farthest = 280.0

pub type Camera {
  pub readonly size: Pixel,
  pub readonly eye: Point,
  right: Point,
  upward: Point,
  forward: Point,
  center: Pixel,
  focal_length: F64,
}

// On a wide screen the road runs across the picture. On a tall one the camera swings round behind
// the van, so that the road runs up it. A `pull_back` of more than 1 fits in a longer line.
pub fn Camera.new(course: Course, van: F64, size: Pixel, pull_back: F64) -> Camera {
  tallness = ease(2.0, 0.7, size.x / size.y)
  road = course.place(van + 90.0) - course.place(van - 25.0)
  yaw = 0.68 + 0.66 * tallness - road.y.atan2(road.x)
  pitch = 0.37 + 0.13 * tallness
  forward = point(yaw.sin() * pitch.cos(), yaw.cos() * pitch.cos(), -pitch.sin())
  right = point(yaw.cos(), -yaw.sin(), 0.0)
  focus = (course.place(van - 20.0) + course.place(van + 20.0)) / 2.0
  Camera {
    size,
    eye: focus - forward * (80.0 * pull_back),
    right,
    upward: right.cross(forward),
    forward,
    center: pixel(size.x * 0.42, size.y * (0.61 - 0.02 * tallness)),
    focal_length: min(size.x * (0.82 + 1.1 * tallness * tallness), size.y * (1.9 - 0.5 * tallness)),
  }
}

// A panel covers the right of a wide screen, and the bottom of a tall one.
pub fn Camera.make_room_for_panel(edit self) {
  @center -= @size.times(if @size.x > @size.y { pixel(0.06, 0.05) } else { pixel(-0.12, 0.32) })
}

// The pull-back that shows a line whose tail is this many meters behind the van.
pub fn pull_back_for(line_length: F64) -> F64 { (0.5 + line_length / 70.0).clamp(1.0, 1.35) }

pub fn Camera.depth(self, place: Point) -> F64 { (place - @eye).dot(@forward) }

// How many pixels a meter takes up there.
pub fn Camera.scale(self, place: Point) -> F64 { @focal_length / max(@depth(place), 1.0) }

pub fn Camera.project(self, place: Point) -> Pixel {
  offset = place - @eye
  @center + pixel(offset.dot(@right), -offset.dot(@upward)) * @scale(place)
}

// Whether anything within `radius` meters of the place could be in the picture.
pub fn Camera.sees(self, place: Point, radius: F64) -> Bool {
  if not 12.0 < @depth(place) < farthest { return false }

  (spot, margin) = (@project(place), radius * @scale(place))
  -margin < spot.x < @size.x + margin and -margin < spot.y < @size.y + margin
}
