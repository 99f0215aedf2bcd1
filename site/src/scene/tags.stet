// The tag beside each driver, which says how much road they need.
import page { Rect }
import ../rules/status { Status, status_of }
import ../rules/trip { Trip }
import ./blocks
import ./camera { Camera }
import ./layout { Layout, rect_around, rect_at }
import ./painter { Painter }
import ./pills { Ink, amber, draw_leader, draw_pill, green, hopeless, plain }
import ./space { Pixel, pixel }
import ./sprites { Sprite }

// There's room in this for three digits in a wide font.
const tag_size = pixel(66.0, 27.0)

// This many drivers get a tag however far off it has to go. The rest go without, if there's no
// room within `longest_leader` pixels.
const always_tagged = 4
const longest_leader = 70.0

pub data Tag { number: Int, anchor: Pixel, center: Pixel }

// Tags go on the valley side, where they cover no traffic. One that would overlap another moves
// out. If it would then be out of sight, it goes to the nearest room that's clear of the van and
// the line. It doesn't dodge other traffic, which would keep it jumping about.
pub fn arrange(camera: Camera, vehicles: [Sprite], covers: [Rect]) -> List<Tag> {
  var tags = List<Tag>(), layout = Layout { size: camera.size, taken: covers }
  line = vehicles
    .filter(sprite => sprite.is_van_or_follower() and camera.sees(sprite.middle(), sprite.length))
    .map(sprite => rect_around(blocks.outlines(camera, sprite.pose, sprite.parts).flatten()))
  for sprite in vehicles {
    number = sprite.number else continue
    if tags.any(tag => tag.number == number) or not camera.sees(sprite.middle(), 2.0) { continue }

    anchor = camera.project(sprite.pose.at(-sprite.length / 2.0, -1.3, 0.0))
    outward = (
      camera.project(sprite.pose.at(-sprite.length / 2.0, -3.0, -0.8)) - anchor
    ).normalize_or_zero()
    beside = anchor + outward.times(pixel(40.0, 26.0))
    var center = beside
    for _ in 0..200 {
      if not tags.any(tag => is_overlapping(tag.center, center)) { break }
      center += outward * 2.0
    }

    if not layout.has_room(center, tag_size) {
      center = layout.avoiding(line).nearest_room(beside, tag_size)
        else layout.nearest_room(beside, tag_size)
        else continue
      if tags.size >= always_tagged and (center - anchor).length() > longest_leader { continue }
    }

    tags.push(Tag { number, anchor, center })
    layout.taken.push(rect_at(center, tag_size))
  }

  tags
}

pub fn Tag.rect(self) -> Rect { rect_at(@center, tag_size) }

pub fn Tag.corners(self) -> List<Pixel> {
  [pixel(-0.5, -0.5), pixel(0.5, -0.5), pixel(0.5, 0.5), pixel(-0.5, 0.5)].map(
    corner => @center + corner.times(tag_size)
  )
}

fn is_overlapping(a: Pixel, b: Pixel) -> Bool {
  (a.x - b.x).abs() < tag_size.x and (a.y - b.y).abs() < tag_size.y
}

pub fn Tag.draw_leader(self, painter: Painter, trip: Trip) {
  place = trip.traffic.place_of(@number) else return
  draw_leader(painter, @anchor, @center, ink_for(status_of(trip, place)))
}

pub fn Tag.draw(self, painter: Painter, trip: Trip) {
  // A tag says just what its own driver's status does.
  claim before status_of(_, asked) { trip.traffic.line[asked].number == @number }
  claim before draw_pill(_, text, _, ink) {
    last status_of returned told
      and text == told.label()
      and (ink == green) == (told is :has_room(_))
      and ink.is_struck_out == (told is :out_of_reach(_))
  }

  place = trip.traffic.place_of(@number) else return
  status = status_of(trip, place)
  draw_pill(painter, status.label(), @center, ink_for(status))
}

fn ink_for(status: Status) -> Ink {
  match status {
    :needs(_) => plain
    :has_room(_) => green
    :out_of_reach(_) => hopeless
    :waved | :overtaking | :rolling_by => amber
  }
}
