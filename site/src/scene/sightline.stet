// Shows how much road is clear, and hides the rest in cloud.
import browser
import math { tau }
import page { Rect }
import ../rules/traffic { Traffic, is_clear_to, safety_margin }
import ../rules/units { meter, to_meters }
import ../rules/vehicles { oncoming_length }
import ./camera { Camera }
import ./course { Course, lane }
import ./layout { Layout, rect_around }
import ./painter { Painter }
import ./pills { Pill }
import ./road { half_width, strip }
import ./space { Pixel, ease, hex, pixel, scatter, up }

const green = hex(0x4ee8a0)

const longest_outline: Int = 150 * meter

// Puffs of cloud sit on the road this many meters apart.
const puff_spacing = 2

// In pixels. The label reaches this far from its center, with a little to spare.
const label_reach = pixel(56.0, 16.0)

// The label crosses to the valley side once its center would be higher than this, which is about
// where it meets the top bar. This only chooses the side, and does so alike in every window. It's
// the layout that keeps the label off the bar, however tall that is.
const highest_on_hill = 63.0

pub fn draw_clear_stretch(painter: Painter, course: Course, traffic: Traffic) {
  // What's painted is the clear road: all of it, and nothing that's hidden or has a car on it.
  claim (paint_green called) == (traffic.clear_road() > 0)
  claim before paint_green(_, _, from, to) {
    from == traffic.van and is_clear_to(traffic, to) and not is_clear_to(traffic, to + 1)
  }

  length = traffic.clear_road()
  if length > 0 {
    paint_green(painter, course, traffic.van, traffic.van + length)
  }
}

fn paint_green(painter: Painter, course: Course, from: Int, to: Int) {
  outline = strip(course, to_meters(from), to_meters(to), 0.25, half_width - 0.15)
  painter.polygon(outline.map(place => painter.camera.project(place)), green)

  // There's a rung every ten meters.
  for meters in 10..(to - from) / meter by 10 {
    at = to_meters(from) + F64(meters)
    painter.face(strip(course, at - 0.15, at + 0.15, 0.25, half_width - 0.15), hex(0xffffff))
  }
}

// Outlines the road that one driver needs.
pub fn draw_need(painter: Painter, course: Course, traffic: Traffic, number: Int) {
  claim before outline_lane(_, _, from, to) {
    from == traffic.van and any follower in traffic.line {
      follower.number == number and to == from + min(traffic.road_needed(follower), longest_outline)
    }
  }

  place = traffic.place_of(number) else return
  length = min(traffic.road_needed(traffic.line[place]), longest_outline)
  outline_lane(painter, course, traffic.van, traffic.van + length)
}

fn outline_lane(painter: Painter, course: Course, from: Int, to: Int) {
  outline = strip(course, to_meters(from), to_meters(to), 0.0, half_width)
  painter.trace(outline.map(corner => painter.camera.project(corner)))
  painter.pen.close_path()
  painter.pen.stroke_style = "#f2661b"
  painter.pen.line_width = 3
  painter.pen.stroke()
}

// Each puff stays where it is, and shrinks away as the horizon reaches it.
pub fn draw_clouds(painter: Painter, course: Course, traffic: Traffic) {
  (van, horizon) = (to_meters(traffic.van), to_meters(traffic.horizon))
  var puffs = List<(Pixel, F64)>()
  for number in traffic.horizon / meter / puff_spacing + 1
      ..(traffic.van / meter + 240) / puff_spacing {
    at = F64(number * puff_spacing)
    growth = ease(0.0, 9.0, at - horizon) * ease(238.0, 215.0, at - van)
      * (1.0 + 0.7 * ease(10.0, 120.0, at - horizon))
    place = course.place(at, left: (F64(number * 2 % 5) * 1.9 - 2.6) * max(growth, 1.0)) + up(1.0)
    radius = (1.9 + 1.9 * scatter(number)) * growth
    puffs.push((painter.camera.project(place), radius * painter.camera.scale(place)))
  }

  fill_bank(painter, puffs, hex(0xd3e0ee).lit_by(painter.light.sun).faded_css(0.86))
  tops = puffs.map(((center, radius)) => (center - pixel(0.1, 0.22) * radius, radius * 0.76))
  fill_bank(painter, tops, painter.light.sun.faded_css(0.7))
}

// The puffs make one path, so that they merge into a single bank that's just see-through.
fn fill_bank(painter: Painter, puffs: [(Pixel, F64)], style: Str) {
  painter.pen.begin_path()
  for (center, radius) in puffs {
    painter.pen.move_to(center.x + radius * 1.3, center.y)
    painter.pen.ellipse(center.x, center.y, radius * 1.3, radius * 0.8, 0, 0, tau)
  }

  painter.pen.fill_style = style
  painter.pen.fill()
}

pub fn place_label(camera: Camera, course: Course, traffic: Traffic, layout: Layout) -> Pill? {
  claim (result is not none) == (traffic.clear_road() >= meter)
  claim if result is some(label) { label.text == "{traffic.clear_road() / meter} m clear" }

  meters = traffic.clear_road() / meter
  if meters == 0 { return none }

  end = to_meters(traffic.van + traffic.clear_road())
  Pill {
    text: "{meters} m clear",
    ink: pills.green,
    anchor: camera.project(course.place(end, left: lane)),
    center: label_center(camera, course, end, layout),
  }
}

// The label stands beside the road at the end of the green, where it covers no traffic. It goes on
// the hillside, away from the tags, unless that's too high or out of the picture. From
// there it moves as far as it must to be in sight, and clear of any car that ends the green.
fn label_center(camera: Camera, course: Course, end: F64, layout: Layout) -> Pixel {
  (near, far) = (camera.project(course.place(end)), camera.project(course.place(end + 8.0)))
  to_valley = (far - near).normalize_or_zero().perpendicular()
  clearance = to_valley * to_valley.abs().dot(label_reach)

  // It's raised by the height of a car, which would otherwise stand in front of the verge.
  on_hill = camera.project(course.place(end, left: half_width) + up(2.0)) - clearance
  in_valley = camera.project(course.place(end, left: -half_width)) + clearance
  suits_hill = on_hill.x >= label_reach.x and on_hill.y >= highest_on_hill
  beside = if suits_hill { on_hill } else { in_valley }
  car = place_for_car(camera, course, end + to_meters(safety_margin))
  layout.avoiding([car]).nearest_room(beside, label_reach * 2.0) else beside
}

// The part of the picture that an oncoming car would cover, with two pixels to spare.
fn place_for_car(camera: Camera, course: Course, nose: F64) -> Rect {
  corners = strip(course, nose, nose + to_meters(oncoming_length), lane - 1.1, lane + 1.1)
    .flat_map(corner => [corner, corner + up(2.0)])
    .map(corner => camera.project(corner))
  rect_around(corners.flat_map(corner => [corner - pixel(2.0, 2.0), corner + pixel(2.0, 2.0)]))
}
