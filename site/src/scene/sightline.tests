import ../rules/roads { road }
import ../rules/route { Route, cowbell_saddle, larch_gap, old_kettle }
import ./layout { rect_at }
import ./screens { covers_on, is_in_sight, picture_sizes }
import ./space { Point }

// The label is at most 104 by 24 pixels, and the top bar ends 47 pixels down or more.
test "the label is wholly in sight, and 6 pixels clear of the car that ends the clear road" {
  set_time_limit(120s)
  expect_label_keeps_in_sight(
    each(cowbell_saddle, larch_gap, old_kettle),
    picture_sizes[each(0..picture_sizes.size)],
  )
}

test "it is on a tour's roads too" {
  set_time_limit(300s)
  number = each(1..=28)
  for size in picture_sizes { expect_label_keeps_in_sight(road(number, number % 7), size) }
}

fn expect_label_keeps_in_sight(route: Route, size: Pixel) {
  course = Course(route)
  for van in 0..route.summit() / meter by 3 {
    for pull_back in [1.0, 1.35] {
      camera = Camera(course, F64(van), size, pull_back)
      for clear in 1..=route.sight_from(van * meter) / meter - 2 by 2 {
        end = F64(van + clear)
        center = label_on_page(camera, course, end)
        expect 52.0 <= center.x <= size.x - 52.0 and 59.0 <= center.y <= size.y - 12.0
        expect is_in_sight(rect_at(center, pixel(104.0, 24.0)), size, route.classic is none)
        expect gap_to_car(camera, course, center, end + 2.0) >= 6.0
      }
    }
  }
}

test "at 320x568, the label is clear of a car that's 85 m up Cowbell Saddle's first straight" {
  course = Course(cowbell_saddle)
  camera = Camera(course, 0.0, pixel(320.0, 329.0), 1.0)
  expect gap_to_car(camera, course, label_on_page(camera, course, 85.0), 87.0) >= 6.0
}

fn label_on_page(camera: Camera, course: Course, end: F64) -> Pixel {
  taken = covers_on(camera.size, is_tour: course.route.classic is none)
  label_center(camera, course, end, Layout { size: camera.size, taken })
}

// The pixels between a label and the nearest corner of a car.
fn gap_to_car(camera: Camera, course: Course, label: Pixel, nose: F64) -> F64 {
  var least = F64.infinity()
  for corner in corners_of_car(course, nose) {
    offset = (camera.project(corner) - label).abs()
    least = min(least, max(offset.x - 52.0, offset.y - 12.0))
  }

  least
}

fn corners_of_car(course: Course, nose: F64) -> List<Point> {
  [nose, nose + 2.1, nose + 4.2].flat_map(
    at => [lane - 1.05, lane + 1.05].flat_map(
      left => [0.0, 1.0, 1.9].map(height => course.place(at, left: left) + up(height))
    )
  )
}
