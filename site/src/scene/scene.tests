// These play whole trips, and look at where things are drawn, which no proof covers.
import ../rules/careless { crowded_trip }
import ../rules/route { cowbell_saddle, larch_gap, old_kettle }
import ./course { lane }
import ./screens { covers_on, is_in_sight, picture_sizes }
import ./space { pixel }
import ./watching { Watch }

fn half_width(sprite: Sprite) -> F64 { min(sprite.length / 4.0, 1.3) }

fn are_touching(a: Sprite, b: Sprite) -> Bool {
  (a.middle() - b.middle()).length() < (a.length + b.length) / 2.0
    and (a.left - b.left).abs() < half_width(a) + half_width(b)
}

// Its middle is within a centimeter of this place.
fn stands_at(course: Course, sprite: Sprite, at: Int, left: F64) -> Bool {
  (
    sprite.pose.at(-sprite.length / 2.0, 0.0, 0.0) - course.place(to_meters(at), left: left)
  ).length() < 0.01
}

test "no two vehicles are ever drawn in the same place" (seed: Int) {
  set_time_limit(120s)
  expect_nothing_touches(Trip(each(cowbell_saddle, larch_gap, old_kettle), seed), seed)
}

test "nor are they on a tour's roads, with the longest line that can follow you" {
  set_time_limit(120s)
  number = each(1..=28)
  expect_nothing_touches(crowded_trip(number, number % 7), number)
}

fn expect_nothing_touches(take start: Trip, seed: Int) {
  var watch = Watch(start, seed, interval: 5)
  while watch.play_on() {
    departures = watch.recent.filter(happening => happening.event is :departed(_))
    vehicles = watch.vehicles()
      + departures.flat_map(it => happenings.sprites_for(watch.course, watch.trip, it))
    for i, sprite in vehicles {
      for other in vehicles[..i] { expect not are_touching(sprite, other) }
    }
  }
}

test "each car that's in view, and each driver in the line, is drawn where the rules have them" {
  set_time_limit(120s)
  start = each(Trip(cowbell_saddle, 1), Trip(larch_gap, 1), Trip(old_kettle, 1), crowded_trip(1, 6))
  var watch = Watch(start, 1, interval: 5)
  while watch.play_on() {
    (course, traffic, vehicles) = (watch.course, watch.trip.traffic, watch.vehicles())
    for car in traffic.oncoming {
      drawn = vehicles.first_where(
        sprite => sprite.number is none and stands_at(course, sprite, car.at + 2100, lane)
      )
      expect (drawn is not none) == (car.at < traffic.horizon)
      if car.at < traffic.horizon - 3000 { expect drawn?.opacity == 1.0 }
    }

    for place, follower in traffic.line {
      // A wedding party is three cars, and the second is at its middle.
      own = vehicles.filter(sprite => sprite.number == follower.number)
      central = own[own.size / 2]
      (lead, left) = match traffic.overtake {
        some(overtake) if overtake.place == place => (overtake.lead(), central.left)
        else => (-follower.behind, -lane)
      }

      expect stands_at(course, central, traffic.van + lead - follower.kind.length / 2, left)
    }
  }
}

// It's a little wider than in a wide font.
fn size_of(text: Str) -> Pixel { pixel(16.0 + 8.8 * F64(text.char_count()), 24.0) }

// Looks all over the picture, every few pixels, for somewhere with two pixels to spare.
fn has_room_for(text: Str, size: Pixel, is_tour: Bool, taken: [Rect]) -> Bool {
  for x in 0..size.x.to_int_clamped() by 4 {
    for y in 0..size.y.to_int_clamped() by 4 {
      rect = rect_at(pixel(F64(x), F64(y)), size_of(text) + pixel(4.0, 4.0))
      if is_in_sight(rect, size, is_tour) and not taken.any(it => it.overlaps(rect)) { return true }
    }
  }

  false
}

test "the label is clear of the tags, and speech of both wherever there's room, on any screen" {
  set_time_limit(300s)
  number = each(1..=10)
  trip = match number {
    8 => Trip(cowbell_saddle, 1)
    9 => Trip(larch_gap, 1)
    10 => Trip(old_kettle, 1)
    else => crowded_trip(number, number - 1)
  }

  (scene, is_tour) = (Scene(trip.route), trip.route.classic is none)
  var watch = Watch(trip, number), speeches = 0
  while watch.play_on() {
    vehicles = watch.vehicles()
    for size in picture_sizes {
      (covers, pull_back) = (covers_on(size, is_tour: is_tour), watch.random_pull_back())
      framing = Framing { size, covers, pull_back, pointed_out: none, is_backdrop: false }
      camera = watch.camera(size, pull_back)
      shown = tags.arrange(camera, vehicles, covers)
      pills = scene.place_pills(camera, framing, watch.trip, watch.recent, shown, size_of)

      var taken = shown.map(tag => tag.rect())
      if pills.first_where(pill => pill.text.ends_with(" m clear")) is some(label) {
        rect = rect_at(label.center, size_of(label.text))
        expect is_in_sight(rect, size, is_tour) and not taken.any(it => it.overlaps(rect))
        taken.push(rect)
      }

      for speech in pills.filter(pill => not pill.text.ends_with(" m clear")) {
        speeches += 1
        rect = rect_at(speech.center, size_of(speech.text))
        expect not taken.any(it => it.overlaps(rect))
          or not has_room_for(speech.text, size, is_tour, taken)
      }
    }
  }

  expect speeches > 100
}
