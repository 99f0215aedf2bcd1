import ../rules/roads { road }
import ../rules/route { Classic, Route }
import ../rules/units { meter, to_meters }

test "the first in line and the far end of the view are always in the picture" (pass: Classic) {
  expect_road_is_in_picture(pass.route())
}

test "they are on a tour's roads too" {
  number = each(1..=28)
  expect_road_is_in_picture(road(number, number % 7))
}

fn expect_road_is_in_picture(route: Route) {
  size = each(pixel(1280.0, 600.0), pixel(390.0, 520.0), pixel(820.0, 900.0), pixel(840.0, 250.0))
  course = Course(route)
  for meters in 0..route.summit() / meter by 3 {
    camera = Camera(course, F64(meters), size, 1.0)
    expect camera.sees(course.place(F64(meters) - 20.0), 0.0)
    expect camera.sees(course.place(F64(meters) + to_meters(route.sight_from(meters * meter))), 0.0)
  }
}
