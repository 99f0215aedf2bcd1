// The tag beside each driver, which says how much road they need. It's also what the player aims
// at.
import browser
import page { Rect }
import ../rules/status { Status, status_of }
import ../rules/trip { Trip }
import ./blocks
import ./camera { Camera }
import ./layout { Layout, rect_around, rect_at }
import ./painter { Painter }
import ./space { Pixel, pixel }
import ./sprites { Sprite }

pub data Ink { paper: Text, text: Text, is_struck_out: Bool = false }

pub const green = Ink { paper: "#0b7a4d", text: "#ffffff" }
pub const red = Ink { paper: "#c9302a", text: "#ffffff" }
pub const amber = Ink { paper: "#ffd84a", text: "#33291c" }
pub const plain = Ink { paper: "#fffaf0", text: "#33291c" }
const hopeless = Ink { paper: "#4d4a55", text: "#ffffff", is_struck_out: true }

const pill_height = 24.0

// There's room in this for three digits in a wide font.
const tag_size = pixel(66.0, 27.0)

// This many drivers get a tag however far off it has to go. The rest go without, if there's no
// room within `longest_leader` pixels.
const always_tagged = 4
const longest_leader = 70.0

// A click that's on nobody means the nearest driver, if it misses by no more than this many pixels.
const near_miss = 20.0

// A convex part of the picture in which a click means this driver.
pub data Target { number: Int, outline: List<Pixel> }

pub data Tag { number: Int, anchor: Pixel, center: Pixel }

// Words that aren't a tag, with a leader from their `anchor`.
pub data Pill { text: Text, ink: Ink, anchor: Pixel, center: Pixel }

// Tags go on the valley side, where they cover no traffic. One that would overlap another moves
// out. If it would then be out of sight, it goes to the nearest room that's clear of the van and
// the line. It doesn't dodge other traffic, which would keep it jumping about.
pub fn arrange(camera: Camera, vehicles: [Sprite], covers: [Rect]) -> List<Tag> {
  var tags = List<Tag>(), layout = Layout { size: camera.size, taken: covers }
  line = vehicles
    .filter(sprite => sprite.is_van_or_follower() and camera.sees(sprite.middle(), sprite.length))
    .map(sprite => rect_around(blocks.outlines(camera, sprite.pose, sprite.parts).flatten()))
  for sprite in vehicles {
    number = sprite.number else continue
    if tags.any(tag => tag.number == number) or not camera.sees(sprite.middle(), 2.0) { continue }

    anchor = camera.project(sprite.pose.at(-sprite.length / 2.0, -1.3, 0.0))
    outward = (
      camera.project(sprite.pose.at(-sprite.length / 2.0, -3.0, -0.8)) - anchor
    ).normalize_or_zero()
    beside = anchor + outward.times(pixel(40.0, 26.0))
    var center = beside
    for _ in 0..200 {
      if not tags.any(tag => is_overlapping(tag.center, center)) { break }
      center += outward * 2.0
    }

    if not layout.has_room(center, tag_size) {
      center = layout.avoiding(line).nearest_room(beside, tag_size)
        else layout.nearest_room(beside, tag_size)
        else continue
      if tags.size >= always_tagged and (center - anchor).length() > longest_leader { continue }
    }

    tags.push(Tag { number, anchor, center })
    layout.taken.push(rect_at(center, tag_size))
  }

  tags
}

pub fn Tag.rect(self) -> Rect { rect_at(@center, tag_size) }

fn is_overlapping(a: Pixel, b: Pixel) -> Bool {
  (a.x - b.x).abs() < tag_size.x and (a.y - b.y).abs() < tag_size.y
}

// What's painted on top comes first: the tags, and then the vehicles from near to far.
pub fn targets(camera: Camera, vehicles: [Sprite], tags: [Tag]) -> List<Target> {
  var found = tags.map(tag => Target { number: tag.number, outline: box_around(tag.center) })
  var showing = vehicles.filter(sprite => camera.sees(sprite.middle(), sprite.length))
  showing.sort_with((a, b) => camera.depth(a.sorting_point()) < camera.depth(b.sorting_point()))
  for sprite in showing {
    number = sprite.number else continue
    for outline in take blocks.outlines(camera, sprite.pose, sprite.parts) {
      found.push(Target { number, outline })
    }
  }

  found
}

fn box_around(center: Pixel) -> List<Pixel> {
  [pixel(-0.5, -0.5), pixel(0.5, -0.5), pixel(0.5, 0.5), pixel(-0.5, 0.5)].map(
    corner => center + corner.times(tag_size)
  )
}

pub fn driver_at(targets: [Target], spot: Pixel) -> Int? {
  var nearest: Int? = none, least = near_miss
  for target in targets {
    distance = distance_outside(target.outline, spot)
    if distance < least { (nearest, least) = (some(target.number), distance) }
  }

  nearest
}

// It's 0 for a spot that's inside the outline, which is then on the same side of every edge.
fn distance_outside(outline: [Pixel], spot: Pixel) -> F64 {
  var least = (spot - outline[0]).length(), turns = 0.0
  for i, corner in outline {
    (edge, offset) = (outline[(i + 1) % outline.size] - corner, spot - corner)
    along = offset.dot(edge.normalize_or_zero()).clamp(0.0, edge.length())
    least = min(least, (offset - edge.normalize_or_zero() * along).length())
    turns += edge.cross(offset).sign()
  }

  if turns.abs() == F64(outline.size) { 0.0 } else { least }
}

// The leaders go first, so that none of them crosses any words, and the tags go last.
pub fn draw_all(painter: Painter, trip: Trip, pills: [Pill], tags: [Tag]) {
  claim if pills.last() is some(top) { last Pill.draw(pill) returned _ and pill.text == top.text }

  for pill in pills { draw_leader(painter, pill.anchor, pill.center, pill.ink) }
  for tag in tags {
    place = trip.traffic.place_of(tag.number) else continue
    draw_leader(painter, tag.anchor, tag.center, ink_for(status_of(trip, place)))
  }

  for pill in pills { pill.draw(painter) }
  for tag in tags { draw(painter, trip, tag) }
}

fn Pill.draw(self, painter: Painter) {
  claim draw_pill(text: @text) called

  draw_pill(painter, @text, @center, @ink)
}

fn draw(painter: Painter, trip: Trip, tag: Tag) {
  // A tag says just what its own driver's status does.
  claim before status_of(_, asked) { trip.traffic.line[asked].number == tag.number }
  claim before draw_pill(_, text, _, ink) {
    last status_of returned told
      and text == told.label()
      and (ink == green) == (told is :has_room(_))
      and ink.is_struck_out == (told is :out_of_reach(_))
  }

  place = trip.traffic.place_of(tag.number) else return
  status = status_of(trip, place)
  draw_pill(painter, status.label(), tag.center, ink_for(status))
}

fn ink_for(status: Status) -> Ink {
  match status {
    :needs(_) => plain
    :has_room(_) => green
    :out_of_reach(_) => hopeless
    :waved | :overtaking | :rolling_by => amber
  }
}

// The line that joins a pill to what it's about.
fn draw_leader(painter: Painter, anchor: Pixel, center: Pixel, ink: Ink) {
  painter.trace([anchor, center])
  painter.pen.stroke_style = ink.paper
  painter.pen.line_width = 2
  painter.pen.stroke()
}

pub fn pill_size(painter: Painter, text: Str) -> Pixel {
  painter.set_font(14.0)
  pixel(painter.pen.measure_text(text).width + 16.0, pill_height)
}

fn draw_pill(painter: Painter, text: Str, center: Pixel, ink: Ink) {
  claim Painter.write.calls.size == 1
  claim before Painter.write(_, written) { written == text }
  claim (strike_out called) == ink.is_struck_out

  (pen, rect) = (painter.pen, rect_at(center, pill_size(painter, text)))
  pen.begin_path()
  pen.round_rect(rect.x, rect.y, rect.width, rect.height, pill_height)
  pen.fill_style = ink.paper
  pen.fill()
  painter.write(text, center, 14.0, ink.text)
  if ink.is_struck_out { strike_out(painter, rect, ink) }
}

fn strike_out(painter: Painter, pill: Rect, ink: Ink) {
  painter.pen.fill_style = ink.text
  painter.pen.fill_rect(pill.x + 3.0, pill.y + pill.height / 2.0 - 0.75, pill.width - 6.0, 1.5)
}
