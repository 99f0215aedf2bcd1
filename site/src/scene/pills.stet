// Paints a few words on a rounded piece of paper, as the tags, the label and speech all are.
import browser
import page { Rect }
import ./layout { rect_at }
import ./painter { Painter }
import ./space { Pixel, pixel }

pub data Ink { paper: Text, text: Text, is_struck_out: Bool = false }

pub const green = Ink { paper: "#0b7a4d", text: "#ffffff" }
pub const red = Ink { paper: "#c9302a", text: "#ffffff" }
pub const amber = Ink { paper: "#ffd84a", text: "#33291c" }
pub const plain = Ink { paper: "#fffaf0", text: "#33291c" }
pub const hopeless = Ink { paper: "#4d4a55", text: "#ffffff", is_struck_out: true }

const pill_height = 24.0

// Words that aren't a tag, with a leader from their `anchor`.
pub data Pill { text: Text, ink: Ink, anchor: Pixel, center: Pixel }

pub fn Pill.draw_leader(self, painter: Painter) { draw_leader(painter, @anchor, @center, @ink) }

pub fn Pill.draw(self, painter: Painter) {
  claim draw_pill(text: @text) called

  draw_pill(painter, @text, @center, @ink)
}

// The line that joins a pill to what it's about.
pub fn draw_leader(painter: Painter, anchor: Pixel, center: Pixel, ink: Ink) {
  painter.trace([anchor, center])
  painter.pen.stroke_style = ink.paper
  painter.pen.line_width = 2
  painter.pen.stroke()
}

pub fn pill_size(painter: Painter, text: Str) -> Pixel {
  painter.set_font(14.0)
  pixel(painter.pen.measure_text(text).width + 16.0, pill_height)
}

pub fn draw_pill(painter: Painter, text: Str, center: Pixel, ink: Ink) {
  claim Painter.write.calls.size == 1
  claim before Painter.write(_, written) { written == text }
  claim (strike_out called) == ink.is_struck_out

  (pen, rect) = (painter.pen, rect_at(center, pill_size(painter, text)))
  pen.begin_path()
  pen.round_rect(rect.x, rect.y, rect.width, rect.height, pill_height)
  pen.fill_style = ink.paper
  pen.fill()
  painter.write(text, center, 14.0, ink.text)
  if ink.is_struck_out { strike_out(painter, rect, ink) }
}

fn strike_out(painter: Painter, pill: Rect, ink: Ink) {
  painter.pen.fill_style = ink.text
  painter.pen.fill_rect(pill.x + 3.0, pill.y + pill.height / 2.0 - 0.75, pill.width - 6.0, 1.5)
}
