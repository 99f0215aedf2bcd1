// What recent events look like. Each is drawn from its age alone, so a pause freezes them all.
import ../rules/cupboards { Cupboard }
import ../rules/guest { Stars }
import ../rules/traffic { Departure }
import ../rules/trip { Event, Trip }
import ../rules/units { second, to_meters, to_seconds }
import ./blocks { Part, block }
import ./camera { Camera }
import ./course { Course, lane }
import ./layout { Layout }
import ./pills { Ink, Pill }
import ./space { Pixel, Point, ease, hex, pixel, scatter, up }
import ./sprites { Sprite }

// By this age, a driver who got past is far out of sight.
pub const lifetime: Int = 25 * second

const speech_time: Int = 2 * second

// Everyone drives off at the same speed, so that nobody runs into anybody.
const leaving_speed = 190

// An event, with when it happened and where the van was.
pub data Happening { event: Event, tick: Int, van: Int }

// The drivers who've got past, and whatever has fallen out of the van.
pub fn sprites_for(course: Course, trip: Trip, happening: Happening) -> List<Sprite> {
  age = trip.ticks - happening.tick
  match happening.event {
    :departed(gone) => leaving(course, trip, gone, age)
    :spilled(cupboard) => [litter(course, happening, cupboard, to_seconds(age))]
    else => []
  }
}

fn leaving(course: Course, trip: Trip, gone: Departure, age: Int) -> List<Sprite> {
  nose = gone.at + age * leaving_speed
  opacity = ease(6.0, 0.0, to_meters(nose - gone.kind.length - trip.traffic.horizon))
  if opacity == 0.0 { return [] }

  sprites.uphill(course, gone.kind, sprites.paint_of(trip, gone.number), nose, -lane)
    .map(sprite => Sprite { ..sprite, opacity })
}

// It flies out of the back, bounces off whoever's there, and comes to rest on the verge.
fn litter(course: Course, happening: Happening, cupboard: Cupboard, seconds: F64) -> Sprite {
  (flight, bounce) = (min(seconds, 1.0), (seconds - 1.0).clamp(0.0, 1.0))
  at = to_meters(happening.van) - 5.0 + flight + bounce
  var pose = course.pose(at, left: -lane - bounce * (3.0 + 2.0 * scatter(happening.tick)))
    .turned(7.0 * (flight + bounce))
  pose.origin += up(14.0 * flight * (1.0 - flight) + (1.4 + 8.0 * bounce) * (1.0 - bounce))
  Sprite { pose, length: 0.0, parts: item_model(cupboard) }
}

fn item_model(cupboard: Cupboard) -> List<Part> {
  match cupboard {
    :teacups => [
      block((0.0, 0.5), (0.0, 0.7), 0.25, hex(0xffffff), rake: (-0.2, -0.2, -0.2)),
      :ball(0.85, 0.0, 0.4, 0.2, hex(0x3f86d8)),
    ]
    :eggs => [:ball(0.0, 0.0, 0.3, 0.5, hex(0xffffff)), :ball(0.0, 0.0, 0.35, 0.24, hex(0xffc21f))]
    :pans => [
      block((0.0, 1.0), (0.0, 0.6), 0.5, hex(0xd9803f)),
      block((1.0, 1.9), (0.4, 0.55), 0.1, hex(0x2c2c34)),
    ]
  }
}

// What drivers are saying just now. `size_of` measures the pill for some words.
pub fn place_speech(
  camera: Camera,
  course: Course,
  trip: Trip,
  recent: [Happening],
  layout: Layout,
  size_of: fn(Str) -> Pixel,
) -> List<Pill> {
  recent.filter_map(happening => place_remark(camera, course, trip, happening, layout, size_of))
}

fn place_remark(
  camera: Camera,
  course: Course,
  trip: Trip,
  happening: Happening,
  layout: Layout,
  size_of: fn(Str) -> Pixel,
) -> Pill? {
  age = trip.ticks - happening.tick
  if age > speech_time { return none }

  (text, ink) = try speech(trip, happening.event)
  place = try speaker(course, trip, happening)
  if not camera.sees(place, 0.0) { return none }

  anchor = camera.project(place + up(1.6))
  above = anchor - pixel(0.0, 14.0 + 16.0 * ease(0.0, 10.0, F64(age)))
  Pill { text, ink, anchor, center: layout.nearest_room(above, size_of(text)) else above }
}

fn speaker(course: Course, trip: Trip, happening: Happening) -> Point? {
  match happening.event {
    :refused(number) | :stood_down(number) | :lost_patience(number) => {
      sprites.followers(course, trip).first_where(sprite => sprite.number == number)?.middle()
    }
    else => sprites_for(course, trip, happening).first()?.middle()
  }
}

fn speech(trip: Trip, event: Event) -> (Text, Ink)? {
  match event {
    :refused(_) => ("Not in that gap!", pills.red)
    :stood_down(_) => ("Missed my chance", pills.amber)
    :lost_patience(_) => ("HONK! HONK!", pills.red)
    :departed(gone) => {
      guest = trip.guests[gone.number]
      (farewell(guest.stars()), if guest.is_thankful() { pills.plain } else { pills.red })
    }
    :pulled_out(_) | :spilled(_) | :boiled_over => none
  }
}

table farewell(stars: Stars) -> Str {
  5    => "Thank you! ♥"
  4    => "Cheers!"
  3    => "Phew."
  2    => "Finally!"
  else => "#@%!"
}
