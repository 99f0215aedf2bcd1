// What comes out of the van: exhaust, steam and the blink of its turn signal.
import browser
import ../rules/engine
import ../rules/trip { Trip }
import ../rules/units { to_seconds }
import ./course { Pose }
import ./painter { Painter }
import ./space { Color, Point, ease, hex, scatter }

pub fn draw(painter: Painter, van: Pose, trip: Trip) {
  seconds = to_seconds(trip.ticks)
  exhaust = van.at(-5.1, -0.9, 0.4)
  if trip.traffic.is_floored() {
    // It billows off to the side, so that it doesn't hide the first in line.
    draw_plume(painter, exhaust, van.at(-12.5, -6.5, 2.0), 2.0 * seconds, 2.1, hex(0x141217))
  } else if not trip.van.is_stopped() {
    draw_plume(painter, exhaust, van.at(-7.4, -1.8, 1.3), seconds, 0.6, hex(0xcfd0d8))
  }

  steam = if trip.engine.is_boiling {
    2.4
  } else {
    1.3 * ease(F64(engine.worrying - 6 * engine.degree), F64(engine.boiling), F64(trip.engine.heat))
  }

  if steam > 0.0 {
    draw_plume(
      painter,
      van.at(0.1, 0.0, 1.6),
      van.at(-1.5, 0.0, 4.0 + 3.0 * steam),
      seconds,
      steam,
      hex(0xffffff),
    )
  }

  if trip.ticks % 40 < 22 { draw_blinker(painter, van, trip) }
}

// Puffs drift from one end to the other, and grow to `size` meters as they fade.
fn draw_plume(painter: Painter, from: Point, to: Point, seconds: F64, size: F64, color: Color) {
  for puff in 0..7 {
    age = (seconds * 0.8 + F64(puff) / 7.0).floor_mod(1.0)
    place = from.mix(to, age)
    radius = size * (0.25 + age) * (0.6 + 0.5 * scatter(puff)) * painter.camera.scale(place)
    painter.disc(painter.camera.project(place), radius, color.faded_css(0.85 * (1.0 - age)))
  }
}

fn draw_blinker(painter: Painter, van: Pose, trip: Trip) {
  side = match trip.van.maneuver {
    :signaling(_) | :pulling_in(_) => -1.1
    :pulling_out(_) => 1.1
    :driving | :parked(_) => return
  }

  lamp = van.at(-5.0, side, 1.1)
  painter.glow(painter.camera.project(lamp), painter.camera.scale(lamp), hex(0xffb81f), 1.0)
}

// The heater mists up the edges of the whole picture.
pub fn draw_condensation(painter: Painter) {
  (pen, size) = (painter.pen, painter.camera.size)
  (middle, reach) = (size / 2.0, size.length() / 2.0)
  mist = pen.create_radial_gradient(middle.x, middle.y, reach * 0.35, middle.x, middle.y, reach)
  mist.add_color_stop(0, painter.light.sun.faded_css(0.0))
  mist.add_color_stop(1, painter.light.sun.faded_css(0.7))
  pen.fill_style = mist
  pen.fill_rect(0, 0, size.x, size.y)
}
