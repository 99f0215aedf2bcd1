import ../rules/careless { crowded_trip }
import ../rules/route { cowbell_saddle, larch_gap, old_kettle }
import ./screens { covers_on, is_in_sight, picture_sizes }
import ./space { pixel }
import ./watching { Watch }

// It's a little wider than in a wide font.
fn size_of(text: Str) -> Pixel { pixel(16.0 + 8.8 * F64(text.char_count()), 24.0) }

// Looks all over the picture, every few pixels, for somewhere with two pixels to spare.
fn has_room_for(text: Str, size: Pixel, is_tour: Bool, taken: [Rect]) -> Bool {
  for x in 0..size.x.to_int_clamped() by 4 {
    for y in 0..size.y.to_int_clamped() by 4 {
      rect = rect_at(pixel(F64(x), F64(y)), size_of(text) + pixel(4.0, 4.0))
      if is_in_sight(rect, size, is_tour) and not taken.any(it => it.overlaps(rect)) { return true }
    }
  }

  false
}

test "the label is clear of the tags, and speech of both wherever there's room, on any screen" {
  set_time_limit(300s)
  number = each(1..=10)
  trip = match number {
    8 => Trip(cowbell_saddle, 1)
    9 => Trip(larch_gap, 1)
    10 => Trip(old_kettle, 1)
    else => crowded_trip(number, number - 1)
  }

  is_tour = trip.route.classic is none
  var watch = Watch(trip, number), speeches = 0
  while watch.play_on() {
    vehicles = watch.vehicles()
    for size in picture_sizes {
      (covers, pull_back) = (covers_on(size, is_tour: is_tour), watch.random_pull_back())
      camera = watch.camera(size, pull_back)
      shown = arrange(camera, watch.course, watch.trip, vehicles, watch.recent, covers, size_of)

      var taken = shown.tags.map(tag => tag.rect())
      if shown.label is some(label) {
        rect = rect_at(label.center, size_of(label.text))
        expect is_in_sight(rect, size, is_tour) and not taken.any(it => it.overlaps(rect))
        taken.push(rect)
      }

      for speech in shown.speech {
        speeches += 1
        rect = rect_at(speech.center, size_of(speech.text))
        expect not taken.any(it => it.overlaps(rect))
          or not has_room_for(speech.text, size, is_tour, taken)
      }
    }
  }

  expect speeches > 100
}
