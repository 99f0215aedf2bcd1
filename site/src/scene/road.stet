// The road's surface and its markings.
import ../rules/units { meter, to_meters }
import ./course { Course }
import ./painter { Painter }
import ./space { Color, Point, ease, hex, scatter }

pub const half_width = 3.7

// How far to the right of the center line the van stands in a turnout.
pub const turnout_depth = 6.0

const tarmac = hex(0x5b5e69)
const cobbles = hex(0x85766a)
const gravel = hex(0xd6c59c)
const paint = hex(0xf6f1df)

// The road is painted in pieces this long, so that each can fade into the haze by itself.
const piece = 5

// The outline of a strip of road, from one distance to another and from one side to the other.
pub fn strip(course: Course, from: F64, to: F64, right: F64, left: F64) -> List<Point> {
  steps = ((to - from) / 2.0).ceil().to_int_clamped(1, 200)
  marks = List.filled_by(steps + 1, i => from + (to - from) * F64(i) / F64(steps))
  marks.map(at => course.place(at, left: right))
    + marks.reversed().map(at => course.place(at, left: left))
}

pub fn draw(painter: Painter, course: Course, van: F64) {
  for turnout in course.route.turnouts() { draw_turnout(painter, course, to_meters(turnout.at)) }

  nearest = van.to_int_clamped() / piece
  for number in reverse nearest - 30..nearest + 55 {
    if painter.camera.sees(course.place(F64(number * piece)), 10.0) {
      draw_piece(painter, course, number * piece)
    }
  }

  draw_finish_line(painter, course)
}

fn draw_piece(painter: Painter, course: Course, meters: Int) {
  // Each layer reaches a little further into the next piece than the one under it, to leave no
  // seam.
  (from, to) = (F64(meters), F64(meters + piece))
  is_cobbled = course.route.leg_at(meters * meter).surface == :cobbles
  painter.face(strip(course, from, to + 0.15, -half_width - 0.7, half_width + 0.7), gravel)
  painter.face(
    strip(course, from, to + 0.4, -half_width, half_width),
    if is_cobbled { cobbles } else { tarmac },
  )
  if is_cobbled { return draw_cobbles(painter, course, meters) }

  painter.face(strip(course, from + 1.0, from + 3.4, -0.1, 0.1), paint)
}

fn draw_cobbles(painter: Painter, course: Course, meters: Int) {
  for stone in 0..20 {
    (row, column) = (stone / 5, stone % 5)
    at = F64(meters) + 0.45 + F64(row) * 1.2
    right = -3.5 + F64(column) * 1.35 + F64(row % 2) * 0.55
    painter.face(
      strip(course, at, at + 0.85, right, right + 1.0),
      cobbles * (1.08 + 0.25 * scatter(meters * 20 + stone)),
    )
  }
}

fn draw_turnout(painter: Painter, course: Course, at: F64) {
  if not painter.camera.sees(course.place(at), 20.0) { return }

  offsets = List.filled_by(15, i => F64(i) * 2.0 - 14.0)
  edge = offsets.map(
    offset => course.place(
      at - 2.0 + offset,
      left: -half_width - 4.8 * ease(14.0, 5.0, offset.abs()),
    )
  )
  painter.face(edge, gravel)
}

fn draw_finish_line(painter: Painter, course: Course) {
  summit = to_meters(course.route.summit())
  if not painter.camera.sees(course.place(summit), 10.0) { return }

  side = half_width / 4.0
  for square in 0..8 {
    (at, right) = (summit + F64(square % 2) * side, F64(square) * side - half_width)
    painter.face(strip(course, at, at + side, right, right + side), paint)
  }
}
