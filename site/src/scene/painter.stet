// Paints flat shapes in perspective, in the light of the time of day.
import browser
import math { tau }
import ./camera { Camera, farthest }
import ./space { Color, Pixel, Point, ease, hex, point }

const shadow = hex(0xffe89c)

// `lateness` runs from 0, when the trip starts, to 1 at sunset.
pub data Light { lateness: F64, sky: Color, haze: Color, sun: Color }

pub fn Light.new(lateness: F64) -> Light {
  (evening, dusk) = (ease(0.35, 0.92, lateness), ease(0.92, 1.12, lateness))
  Light {
    lateness,
    sky: hex(0x62b0dc).mix(hex(0x7c8fc9), evening).mix(hex(0x262c5c), dusk),
    haze: hex(0xe6f1ea).mix(hex(0xffcfb0), evening).mix(hex(0x9b83ad), dusk),
    sun: hex(0xffffff).mix(hex(0xffe6d8), evening).mix(hex(0x9f9cd0), dusk),
  }
}

// The color of a surface that faces along `normal`. Its blue dims least, as the sky lights shadows.
pub fn shaded(color: Color, normal: Point) -> Color {
  shade = 0.3 - 0.4 * normal.normalize_or_zero().dot(point(-0.58, -0.3, 0.76))
  color - color.lit_by(shadow) * shade
}

pub data Painter { pen: CanvasRenderingContext2D, camera: Camera, light: Light }

// The color that something has from here, through the haze.
pub fn Painter.seen(self, color: Color, place: Point) -> Color {
  color.lit_by(@light.sun).mix(@light.haze, ease(90.0, farthest, @camera.depth(place)))
}

pub fn Painter.face(self, corners: [Point], color: Color) {
  @polygon(corners.map(corner => @camera.project(corner)), @seen(color, corners[0]))
}

// `width` is in meters.
pub fn Painter.rod(self, from: Point, to: Point, width: F64, color: Color) {
  @trace([@camera.project(from), @camera.project(to)])
  @pen.stroke_style = @seen(color, from).css()
  @pen.line_width = width * @camera.scale(from)
  @pen.stroke()
}

pub fn Painter.ball(self, center: Point, radius: F64, color: Color) {
  @disc(@camera.project(center), radius * @camera.scale(center), @seen(color, center).css())
}

// The rest work in pixels.

pub fn Painter.polygon(self, corners: [Pixel], color: Color) {
  @trace(corners)
  @pen.fill_style = color.css()
  @pen.fill()
}

pub fn Painter.disc(self, center: Pixel, radius: F64, style: Str) {
  @pen.begin_path()
  @pen.arc(center.x, center.y, radius, 0, tau)
  @pen.fill_style = style
  @pen.fill()
}

// A disc that fades away toward its edge.
pub fn Painter.glow(self, center: Pixel, radius: F64, color: Color, opacity: F64) {
  fade = @pen.create_radial_gradient(center.x, center.y, 0, center.x, center.y, radius)
  fade.add_color_stop(0.3, color.faded_css(opacity))
  fade.add_color_stop(1, color.faded_css(0.0))
  @pen.fill_style = fade
  @pen.fill_rect(center.x - radius, center.y - radius, 2.0 * radius, 2.0 * radius)
}

pub fn Painter.write(self, text: Str, center: Pixel, size: F64, style: Str) {
  @set_font(size)
  @pen.text_align = :center
  @pen.text_baseline = :middle
  @pen.fill_style = style
  @pen.fill_text(text, center.x, center.y + size * 0.06)
}

pub fn Painter.set_font(self, size: F64) {
  @pen.font = "700 {size.round()}px ui-rounded, system-ui, sans-serif"
}

pub fn Painter.trace(self, corners: [Pixel]) {
  @pen.begin_path()
  for corner in corners { @pen.line_to(corner.x, corner.y) }
}
