import ../rules/route { cowbell_saddle, larch_gap, old_kettle }
import ../rules/trip { Trip, run }
import ../rules/units { to_meters }
import ./course { Course }
import ./screens { covers_on }
import ./space { Point, pixel }
import ./tags { arrange }
import ./watching { Watch }

test "a click on any vehicle or on its tag means that driver" {
  size = each(pixel(1280.0, 600.0), pixel(390.0, 500.0))
  course = Course(cowbell_saddle)
  var trip = Trip(cowbell_saddle, 1)
  run(edit trip, each(45, 82, 120))

  camera = Camera(course, to_meters(trip.traffic.van), size, 1.2)
  vehicles = sprites.all(course, trip).filter(sprite => camera.sees(sprite.middle(), 0.0))
  shown = arrange(camera, vehicles, covers_on(camera.size))
  spots = find_targets(camera, vehicles, shown)
  expect shown.size >= 4 and driver_at(spots, pixel(10.0, 10.0)) is none
  for tag in shown { expect driver_at(spots, tag.center) == tag.number }
  for sprite in vehicles.filter(sprite => sprite.number is not none) {
    expect driver_at(spots, camera.project(sprite.middle())) == sprite.number
  }
}

// What a phone shows this long into a trip up Cowbell Saddle.
fn on_phone(seconds: Int) -> (Camera, List<Sprite>) {
  course = Course(cowbell_saddle)
  var trip = Trip(cowbell_saddle, 1)
  run(edit trip, seconds)
  camera = Camera(course, to_meters(trip.traffic.van), pixel(390.0, 518.0), 1.0)
  (camera, sprites.all(course, trip))
}

test "a tap on the corner of a tag doesn't mean the driver whose tag is next to it" {
  (camera, vehicles) = on_phone(20)
  shown = arrange(camera, vehicles, covers_on(camera.size))
  expect driver_at(find_targets(camera, vehicles, shown), shown[0].center + pixel(-20.0, 8.0)) == 0
}

test "a tap on the roof of a milk truck's cab doesn't mean the car in front" {
  (camera, vehicles) = on_phone(40)
  truck = vehicles.first_where(sprite => sprite.number == 2) else panic("Big Ueli is third")
  roof = camera.project(truck.pose.at(-1.0, 0.0, 2.6))
  expect driver_at(
    find_targets(camera, vehicles, arrange(camera, vehicles, covers_on(camera.size))),
    roof,
  ) == 2
}

test "a tap that just misses a motorcycle still means it, and one further off doesn't" {
  (camera, vehicles) = on_phone(10)
  (spots, rider) = (find_targets(camera, vehicles, []), camera.project(vehicles[1].middle()))
  expect driver_at(spots, rider - pixel(20.0, 0.0)) == 0
  expect driver_at(spots, rider - pixel(35.0, 0.0)) is none
}

// Calls `look` once a second through each of the three passes, on each shape of screen.
fn on_each_screen(look: fn(Camera, [Sprite])) {
  var watch = Watch(Trip(each(cowbell_saddle, larch_gap, old_kettle), 1), 1)
  while watch.play_on() {
    for size in [pixel(1280.0, 635.0), pixel(390.0, 518.0), pixel(667.0, 255.0)] {
      look(watch.camera(size, 1.2), watch.vehicles())
    }
  }
}

test "a click anywhere on a tag means its driver" {
  set_time_limit(120s)
  on_each_screen((camera, vehicles) => {
    shown = arrange(camera, vehicles, covers_on(camera.size))
    spots = find_targets(camera, vehicles, shown)
    for tag in shown {
      for across in [-26.0, 0.0, 26.0] {
        for down in [-11.0, 0.0, 11.0] {
          expect driver_at(spots, tag.center + pixel(across, down)) == tag.number
        }
      }
    }
  })
}

// Whether the line of sight to a place goes through the space that a vehicle might fill.
fn may_hide(sprite: Sprite, place: Point, eye: Point) -> Bool {
  if (sprite.middle() - place).length() > 20.0 { return false }

  step = (eye - place).normalize_or_zero() * 0.2
  for i in 0..60 {
    offset = place + step * F64(i) - sprite.pose.origin
    if -sprite.length - 0.7 < offset.dot(sprite.pose.forward) < 0.3
        and offset.dot(sprite.pose.left).abs() < 1.5
        and offset.z < 4.2 {
      return true
    }
  }

  false
}

fn is_under(tag: Tag, spot: Pixel) -> Bool {
  (spot.x - tag.center.x).abs() < 33.0 and (spot.y - tag.center.y).abs() < 14.0
}

// Places near both ends of the top of each of its blocks, and the middle of each of its balls.
fn places_on(sprite: Sprite) -> List<Point> {
  sprite.parts.flat_map(part => match part {
    :block(solid) => [solid.span.0 + solid.rake.0 + 0.02, solid.span.1 - solid.rake.1 - 0.02].map(
      back => sprite.pose.at(-back, 0.0, solid.heights.1)
    )
    :ball(back, left, height, _, _) => [sprite.pose.at(-back, left, height)]
    else => List<Point>()
  })
}

test "a click on any part of a vehicle that's in plain view means its driver" {
  set_time_limit(120s)
  on_each_screen((camera, vehicles) => {
    shown = arrange(camera, vehicles, covers_on(camera.size))
    spots = find_targets(camera, vehicles, shown)
    for sprite in vehicles {
      if sprite.number is none or not camera.sees(sprite.middle(), 0.0) { continue }
      others = vehicles.filter(other => other.number != sprite.number)
      for place in places_on(sprite) {
        spot = camera.project(place)
        if shown.any(tag => is_under(tag, spot)) { continue }
        if others.any(other => may_hide(other, place, camera.eye)) { continue }
        expect driver_at(spots, spot) == sprite.number
      }
    }
  })
}
