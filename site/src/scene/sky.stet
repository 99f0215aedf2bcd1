// The backdrop: the sky, a sun that sinks as the trip goes on, and the far ranges.
import browser
import ./painter { Painter }
import ./space { Pixel, hex, pixel, scatter }

const white = hex(0xffffff)

// `drift` is how far the van has come, in meters.
pub fn draw(painter: Painter, drift: F64) {
  (pen, size, light) = (painter.pen, painter.camera.size, painter.light)
  wash = pen.create_linear_gradient(0, 0, 0, size.y * 0.42)
  wash.add_color_stop(0, light.sky.css())
  wash.add_color_stop(1, light.haze.css())
  pen.fill_style = wash
  pen.fill_rect(0, 0, size.x, size.y)

  sun = pixel(
    size.x * (0.36 - 0.14 * light.lateness),
    size.y * (0.1 + 0.19 * light.lateness.powi(3)),
  )
  painter.glow(sun, size.y * 0.2, hex(0xfff0c2), 0.45)
  painter.disc(
    sun,
    size.y * 0.04,
    hex(0xfffbe6).mix(hex(0xffb066), min(light.lateness.powi(4), 1.0)).css(),
  )

  for number in 0..5 { draw_cloud(painter, number, drift) }
  for layer in 0..3 { draw_range(painter, layer, drift) }
}

fn draw_cloud(painter: Painter, number: Int, drift: F64) {
  (pen, size) = (painter.pen, painter.camera.size)
  width = size.y * (0.14 + 0.14 * scatter(number))
  x = (F64(number) * 0.29 - drift * 0.0006).floor_mod(1.45) * size.x - width
  y = size.y * (0.06 + 0.12 * scatter(number + 40))
  pen.begin_path()
  pen.round_rect(x, y, width, width * 0.14, width)
  pen.round_rect(x + width * 0.2, y - width * 0.09, width * 0.45, width * 0.2, width)
  pen.fill_style = white.lit_by(painter.light.sun).faded_css(0.7)
  pen.fill()
}

// The nearer a range is, the lower it stands and the faster it slides by.
fn draw_range(painter: Painter, layer: Int, drift: F64) {
  size = painter.camera.size
  spacing = size.y * 0.3
  shift = drift * 0.002 * F64(layer + 1)
  first = shift.floor().to_int_clamped() - 2
  for peak in first..first + (size.x / spacing).to_int_clamped() + 5 {
    seed = peak * 7 + layer * 1000
    x = (F64(peak) - shift + scatter(seed) * 0.7) * spacing
    y = size.y * (0.13 + 0.09 * F64(layer) + 0.1 * scatter(seed + 1))
    draw_peak(painter, pixel(x, y), layer)
  }

  // Haze gathers in the valley below each range.
  top = size.y * (0.24 + 0.09 * F64(layer))
  haze = painter.pen.create_linear_gradient(0, top, 0, top + size.y * 0.22)
  haze.add_color_stop(0, painter.light.haze.faded_css(0.0))
  haze.add_color_stop(1, painter.light.haze.css())
  painter.pen.fill_style = haze
  painter.pen.fill_rect(0, top, size.x, size.y * 0.36)
}

fn draw_peak(painter: Painter, top: Pixel, layer: Int) {
  (height, light) = (painter.camera.size.y * 0.34, painter.light)
  rock = hex(0x5d84a6).lit_by(light.sun).mix(light.haze, 0.42 - 0.14 * F64(layer))
  (left, spine, right) =
    (pixel(-1.35, 1.0) * height, pixel(-0.25, 1.0) * height, pixel(1.35, 1.0) * height)
  painter.polygon([top, top + left, top + right], rock)
  if layer == 0 {
    hem = [
      left * 0.2,
      pixel(-0.12, 0.15) * height,
      spine * 0.25,
      pixel(0.08, 0.14) * height,
      right * 0.19,
    ]
    painter.polygon([top] + hem.map(offset => top + offset), white.lit_by(light.sun))
  }

  painter.trace([top, top + left, top + spine])
  painter.pen.fill_style = "rgb(40 60 120 / 0.12)"
  painter.pen.fill()
}

// It falls in front of everything, and thickens as the van climbs.
pub fn draw_snow(painter: Painter, seconds: F64, drift: F64) {
  for flake in 0..(drift / 8.0).to_int_clamped() {
    nearness = 0.4 + scatter(flake)
    across = scatter(flake + 200) - seconds * 0.03 * nearness + 0.006 * (seconds + F64(flake)).sin()
    down = scatter(flake + 400) + seconds * 0.08 * nearness
    spot = pixel(across.floor_mod(1.0), down.floor_mod(1.0)).times(painter.camera.size)
    painter.disc(spot, 1.8 * nearness, "#ffffffd0")
  }
}
