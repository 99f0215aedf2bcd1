import page { Rect }
import ../rules/careless { crowded_trip }
import ../rules/route { cowbell_saddle, larch_gap, old_kettle }
import ../rules/trip { run }
import ../rules/units { second, to_meters }
import ./course { Course }
import ./screens { covers_on, is_in_picture, is_in_sight, picture_sizes }
import ./space { Point }
import ./watching { Watch }

test "a click on any vehicle or on its tag means that driver" {
  size = each(pixel(1280.0, 600.0), pixel(390.0, 500.0))
  course = Course(cowbell_saddle)
  var trip = Trip(cowbell_saddle, 1)
  run(edit trip, each(45, 82, 120))

  camera = Camera(course, to_meters(trip.traffic.van), size, 1.2)
  vehicles = sprites.all(course, trip).filter(sprite => camera.sees(sprite.middle(), 0.0))
  shown = arrange(camera, vehicles, covers_on(camera.size))
  spots = targets(camera, vehicles, shown)
  expect shown.size >= 4 and driver_at(spots, pixel(10.0, 10.0)) is none
  for tag in shown { expect driver_at(spots, tag.center) == tag.number }
  for sprite in vehicles.filter(sprite => sprite.number is not none) {
    expect driver_at(spots, camera.project(sprite.middle())) == sprite.number
  }
}

// What a phone shows this long into a trip up Cowbell Saddle.
fn on_phone(seconds: Int) -> (Camera, List<Sprite>) {
  course = Course(cowbell_saddle)
  var trip = Trip(cowbell_saddle, 1)
  run(edit trip, seconds)
  camera = Camera(course, to_meters(trip.traffic.van), pixel(390.0, 518.0), 1.0)
  (camera, sprites.all(course, trip))
}

test "a tap on the corner of a tag doesn't mean the driver whose tag is next to it" {
  (camera, vehicles) = on_phone(20)
  shown = arrange(camera, vehicles, covers_on(camera.size))
  expect driver_at(targets(camera, vehicles, shown), shown[0].center + pixel(-20.0, 8.0)) == 0
}

test "a tap on the roof of a milk truck's cab doesn't mean the car in front" {
  (camera, vehicles) = on_phone(40)
  truck = vehicles.first_where(sprite => sprite.number == 2) else panic("Big Ueli is third")
  roof = camera.project(truck.pose.at(-1.0, 0.0, 2.6))
  expect driver_at(
    targets(camera, vehicles, arrange(camera, vehicles, covers_on(camera.size))),
    roof,
  ) == 2
}

test "a tap that just misses a motorcycle still means it, and one further off doesn't" {
  (camera, vehicles) = on_phone(10)
  (spots, rider) = (targets(camera, vehicles, []), camera.project(vehicles[1].middle()))
  expect driver_at(spots, rider - pixel(20.0, 0.0)) == 0
  expect driver_at(spots, rider - pixel(35.0, 0.0)) is none
}

// Calls `look` once a second through each of the three passes, on each shape of screen.
fn on_each_screen(look: fn(Camera, [Sprite])) {
  var watch = Watch(Trip(each(cowbell_saddle, larch_gap, old_kettle), 1), 1)
  while watch.play_on() {
    for size in [pixel(1280.0, 635.0), pixel(390.0, 518.0), pixel(667.0, 255.0)] {
      look(watch.camera(size, 1.2), watch.vehicles())
    }
  }
}

test "a click anywhere on a tag means its driver" {
  set_time_limit(120s)
  on_each_screen((camera, vehicles) => {
    shown = arrange(camera, vehicles, covers_on(camera.size))
    spots = targets(camera, vehicles, shown)
    for tag in shown {
      for across in [-26.0, 0.0, 26.0] {
        for down in [-11.0, 0.0, 11.0] {
          expect driver_at(spots, tag.center + pixel(across, down)) == tag.number
        }
      }
    }
  })
}

// Whether the line of sight to a place goes through the space that a vehicle might fill.
fn may_hide(sprite: Sprite, place: Point, eye: Point) -> Bool {
  if (sprite.middle() - place).length() > 20.0 { return false }

  step = (eye - place).normalize_or_zero() * 0.2
  for i in 0..60 {
    offset = place + step * F64(i) - sprite.pose.origin
    if -sprite.length - 0.7 < offset.dot(sprite.pose.forward) < 0.3
        and offset.dot(sprite.pose.left).abs() < 1.5
        and offset.z < 4.2 {
      return true
    }
  }

  false
}

fn is_under(tag: Tag, spot: Pixel) -> Bool {
  (spot.x - tag.center.x).abs() < 33.0 and (spot.y - tag.center.y).abs() < 14.0
}

// Places near both ends of the top of each of its blocks, and the middle of each of its balls.
fn places_on(sprite: Sprite) -> List<Point> {
  sprite.parts.flat_map(part => match part {
    :block(solid) => [solid.span.0 + solid.rake.0 + 0.02, solid.span.1 - solid.rake.1 - 0.02].map(
      back => sprite.pose.at(-back, 0.0, solid.heights.1)
    )
    :ball(back, left, height, _, _) => [sprite.pose.at(-back, left, height)]
    else => List<Point>()
  })
}

test "a click on any part of a vehicle that's in plain view means its driver" {
  set_time_limit(120s)
  on_each_screen((camera, vehicles) => {
    shown = arrange(camera, vehicles, covers_on(camera.size))
    spots = targets(camera, vehicles, shown)
    for sprite in vehicles {
      if sprite.number is none or not camera.sees(sprite.middle(), 0.0) { continue }
      others = vehicles.filter(other => other.number != sprite.number)
      for place in places_on(sprite) {
        spot = camera.project(place)
        if shown.any(tag => is_under(tag, spot)) { continue }
        if others.any(other => may_hide(other, place, camera.eye)) { continue }
        expect driver_at(spots, spot) == sprite.number
      }
    }
  })
}

fn is_wholly_in_picture(camera: Camera, sprite: Sprite) -> Bool {
  blocks.outlines(camera, sprite.pose, sprite.parts)
    .all(outline => outline.all(corner => is_in_picture(corner, camera.size)))
}

test "every tag is wholly in sight, and each of the first four in the picture has one" {
  set_time_limit(180s)
  expect_tags_keep_in_sight(Trip(each(cowbell_saddle, larch_gap, old_kettle), 2), each(false, true))
}

test "they keep in sight on a tour's roads too, behind the longest line that can follow you" {
  set_time_limit(300s)
  number = each(1..=28)
  expect_tags_keep_in_sight(crowded_trip(number, number % 7), number % 2 == 0)
}

fn expect_tags_keep_in_sight(take trip: Trip, is_idle: Bool) {
  is_tour = trip.route.classic is none
  var watch = Watch(trip, 2, is_idle: is_idle)
  while watch.play_on() {
    (line, vehicles) = (watch.trip.traffic.line, watch.vehicles())
    for size in picture_sizes {
      pull_back = watch.random_pull_back()
      camera = watch.camera(size, pull_back)
      shown = arrange(camera, vehicles, covers_on(size, is_tour: is_tour))
      pills = shown.map(tag => Rect {
        x: tag.center.x - 32.0,
        y: tag.center.y - 12.0,
        width: 64.0,
        height: 24.0,
      })

      for i, pill in pills {
        expect is_in_sight(pill, size, is_tour)
          and not pills[..i].any(other => other.overlaps(pill))
      }

      for follower in line[..min(4, line.size)] {
        own = vehicles.filter(sprite => sprite.number == follower.number)
        if own.all(sprite => is_wholly_in_picture(camera, sprite)) {
          expect shown.any(tag => tag.number == follower.number)
        }
      }
    }
  }
}
