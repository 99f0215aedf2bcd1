// Lays a route out on the mountain. The rules only know distances along the road, and this turns
// them into places.
import ../rules/route { Route }
import ../rules/units { meter, to_meters }
import ./space { Point, ease, point, up }

// The road is drawn for this many meters below the start and beyond the summit.
pub const overrun = 300

// The middle of the other lane is this far to the left of the center line.
pub const lane = 1.8

const bend_angle = 0.36

// A place on the road, with the directions of something that's standing there.
pub data Pose { origin: Point, forward: Point, left: Point }

pub fn Pose.at(self, ahead: F64, left: F64, height: F64) -> Point {
  @origin + @forward * ahead + @left * left + up(height)
}

pub fn Pose.turned(self, angle: F64) -> Pose {
  (cos, sin) = (angle.cos(), angle.sin())
  Pose { ..self, forward: @forward * cos + @left * sin, left: @left * cos - @forward * sin }
}

// `center` has a point for every meter of the center line.
pub type Course { pub readonly route: Route, center: List<Point> }

pub fn Course.new(route: Route) -> Course {
  bends = route.bends().map(to_meters)
  var center = List<Point>(), here = up(0.0)
  for meters in -overrun..=route.summit() / meter + overrun {
    center.push(here)
    heading = heading_at(bends, F64(meters))
    rise = if meters * meter > route.summit() {
      -0.03
    } else {
      F64(route.leg_at(meters * meter).slope.percent) * 0.006
    }

    here += point(heading.cos(), heading.sin(), rise)
  }

  Course { route, center }
}

// The bends go left and right by turns.
fn heading_at(bends: [F64], at: F64) -> F64 {
  var heading = -bend_angle
  for i, bend in bends {
    turn = if i % 2 == 0 { 2.0 * bend_angle } else { -2.0 * bend_angle }
    heading += turn * ease(bend - 13.0, bend + 9.0, at)
  }

  heading
}

// `at` is in meters up the road, and `left` is in meters from its center line.
pub fn Course.pose(self, at: F64, left: F64 = 0.0) -> Pose {
  index = (at + F64(overrun)).to_int_clamped(0, @center.size - 3)
  share = at + F64(overrun) - F64(index)
  (a, b, c) = (@center[index], @center[index + 1], @center[index + 2])
  forward = (b - a).mix(c - b, share)
  leftward = point(-forward.y, forward.x, 0.0)
  Pose { origin: a.mix(b, share) + leftward * left, forward, left: leftward }
}

pub fn Course.place(self, at: F64, left: F64 = 0.0) -> Point { @pose(at, left: left).origin }
