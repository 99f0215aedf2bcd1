// Works out where each vehicle stands in the picture.
import browser
import math { pi }
import ../rules/traffic { Overtake, Traffic }
import ../rules/trip { Trip }
import ../rules/units { to_meters }
import ../rules/van { turnout_mouth }
import ../rules/vehicles { Kind, oncoming_length, van_length }
import ./blocks { Part }
import ./course { Course, Pose, lane }
import ./models
import ./painter { Painter }
import ./road { turnout_depth }
import ./space { Point, ease, up }

// How long an overtaker takes to change lanes. Much longer, and a roadster clips the vehicle in
// front.
const swerve_ticks = 18.0

// A vehicle in the picture, or something that has fallen out of the van. `left` is its distance
// from the center line, and `number` is its driver's if it can be waved on.
pub data Sprite {
  pose: Pose,
  length: F64,
  parts: List<Part>,
  left: F64 = 0.0,
  opacity: F64 = 1.0,
  number: Int? = none,
}

pub fn Sprite.middle(self) -> Point { @pose.at(-@length / 2.0, 0.0, 1.0) }

pub fn Sprite.is_van_or_follower(self) -> Bool { @number is not none or @parts == models.van }

// Sprites are painted by how far off this is. It spreads the lanes apart, or a long vehicle in the
// far lane could be painted over a short one in the near lane.
pub fn Sprite.sorting_point(self) -> Point {
  @middle() + @pose.left * (2.0 * @left.clamp(-lane, lane))
}

pub fn Sprite.draw(self, painter: Painter) {
  painter.pen.global_alpha = @opacity
  blocks.draw_shadow(painter, @pose, @length, min(@length * 0.25, 1.2))
  blocks.draw(painter, @pose, @parts)
  painter.pen.global_alpha = 1
}

pub fn all(course: Course, trip: Trip) -> List<Sprite> {
  [van(course, trip)] + followers(course, trip) + oncoming(course, trip.traffic)
}

pub fn van(course: Course, trip: Trip) -> Sprite {
  (at, length) = (to_meters(trip.traffic.van), to_meters(van_length))
  steering = (van_offset(trip, at + 0.5) - van_offset(trip, at - 0.5)) * 0.5
  var pose = stand(course, at, length, van_offset(trip, at), steering)
  if not trip.van.is_stopped() {
    bounce = if trip.leg().surface == :cobbles { 0.11 } else { 0.025 }
    pose.origin += up(bounce * (F64(trip.ticks) * 0.6).sin())
  }

  Sprite { pose, length, parts: models.van, left: van_offset(trip, at) }
}

// How far to the left of the center line the van is, when it's `at` meters up the road.
fn van_offset(trip: Trip, at: F64) -> F64 {
  stop = if trip.van.maneuver is :pulling_in(turnout) {
    turnout.at
  } else {
    trip.van.last_stop else return -lane
  }

  -lane - (turnout_depth - lane) * ease(to_meters(turnout_mouth), 0.0, (at - to_meters(stop)).abs())
}

pub fn followers(course: Course, trip: Trip) -> List<Sprite> {
  var sprites = List<Sprite>()
  for place, follower in trip.traffic.line {
    (lead, left) = match trip.traffic.overtake {
      some(overtake) if overtake.place == place => (overtake.lead(), overtaking_offset(overtake))
      else => (-follower.behind, -lane)
    }

    paint = paint_of(trip, follower.number)
    for sprite in uphill(course, follower.kind, paint, trip.traffic.van + lead, left) {
      sprites.push(Sprite { ..sprite, number: follower.number })
    }
  }

  sprites
}

// On the three passes it goes by the driver's number, which gives those who arrive one after
// another different paints. On a tour, someone who follows the van onto the next pass gets a new
// number there but has to keep their paint, so it goes by their name.
pub fn paint_of(trip: Trip, number: Int) -> Int {
  if trip.route.classic is not none { return number }
  trip.guests[number].driver.name.bytes.sum(byte => Int(byte))
}

fn overtaking_offset(overtake: Overtake) -> F64 {
  ticks_from_an_end = min(overtake.ticks - overtake.ticks_left, overtake.ticks_left)
  -lane + 2.0 * lane * ease(0.0, swerve_ticks, F64(ticks_from_an_end))
}

// A vehicle that's going the van's way. A wedding party makes three sprites.
pub fn uphill(course: Course, kind: Kind, paint: Int, nose: Int, left: F64) -> List<Sprite> {
  (count, length) = if kind == :wedding { (3, Kind.car.length) } else { (1, kind.length) }
  List.filled_by(count, i => Sprite {
    pose: stand(
      course,
      to_meters(nose - (kind.length - length) * i / 2),
      to_meters(length),
      left,
      0.0,
    ),
    length: to_meters(length),
    parts: models.model(kind, models.paint(paint + i)),
    left,
  })
}

fn oncoming(course: Course, traffic: Traffic) -> List<Sprite> {
  length = to_meters(oncoming_length)
  traffic.oncoming.filter(car => car.at < traffic.horizon).map(car => Sprite {
    pose: stand(course, to_meters(car.tail()), length, lane, pi),
    length,
    parts: models.oncoming_car(models.paint(car.paint)),
    left: lane,
    opacity: ease(0.0, 3.0, to_meters(traffic.horizon - car.at)),
  })
}

// A vehicle turns about its middle, so that it stays in its lane round a bend.
fn stand(course: Course, uphill_end: F64, length: F64, left: F64, angle: F64) -> Pose {
  middle = course.pose(uphill_end - length / 2.0, left: left).turned(angle)
  Pose { ..middle, origin: middle.at(length / 2.0, 0.0, 0.0) }
}
