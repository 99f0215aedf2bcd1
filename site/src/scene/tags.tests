import ../rules/careless { crowded_trip }
import ../rules/route { cowbell_saddle, larch_gap, old_kettle }
import ./screens { covers_on, is_in_picture, is_in_sight, picture_sizes }
import ./watching { Watch }

fn is_wholly_in_picture(camera: Camera, sprite: Sprite) -> Bool {
  blocks.outlines(camera, sprite.pose, sprite.parts)
    .all(outline => outline.all(corner => is_in_picture(corner, camera.size)))
}

test "every tag is wholly in sight, and each of the first four in the picture has one" {
  set_time_limit(180s)
  expect_tags_keep_in_sight(Trip(each(cowbell_saddle, larch_gap, old_kettle), 2), each(false, true))
}

test "they keep in sight on a tour's roads too, behind the longest line that can follow you" {
  set_time_limit(300s)
  number = each(1..=28)
  expect_tags_keep_in_sight(crowded_trip(number, number % 7), number % 2 == 0)
}

fn expect_tags_keep_in_sight(take trip: Trip, is_idle: Bool) {
  is_tour = trip.route.classic is none
  var watch = Watch(trip, 2, is_idle: is_idle)
  while watch.play_on() {
    (line, vehicles) = (watch.trip.traffic.line, watch.vehicles())
    for size in picture_sizes {
      pull_back = watch.random_pull_back()
      camera = watch.camera(size, pull_back)
      shown = arrange(camera, vehicles, covers_on(size, is_tour: is_tour))
      pills = shown.map(tag => Rect {
        x: tag.center.x - 32.0,
        y: tag.center.y - 12.0,
        width: 64.0,
        height: 24.0,
      })

      for i, pill in pills {
        expect is_in_sight(pill, size, is_tour)
          and not pills[..i].any(other => other.overlaps(pill))
      }

      for follower in line[..min(4, line.size)] {
        own = vehicles.filter(sprite => sprite.number == follower.number)
        if own.all(sprite => is_wholly_in_picture(camera, sprite)) {
          expect shown.any(tag => tag.number == follower.number)
        }
      }
    }
  }
}
