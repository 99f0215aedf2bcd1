import ../rules/units { second, to_meters }
import ./course { Course }

test "a click on any vehicle or on its tag means that driver" {
  size = each(pixel(1280.0, 600.0), pixel(390.0, 500.0))
  course = Course(:meadow)
  var trip = Trip(:meadow, 1)
  for _ in 0..each(45, 82, 120) * second { trip.tick() }

  camera = Camera(course, to_meters(trip.traffic.van), size, 1.2)
  vehicles = figures.all(course, trip).filter(figure => camera.sees(figure.middle(), 0.0))
  shown = arrange(camera, vehicles)
  spots = targets(camera, vehicles, shown)
  expect shown.size >= 4 and driver_at(spots, pixel(10.0, 10.0)) is none
  for tag in shown { expect driver_at(spots, tag.center) == tag.number }
  for figure in vehicles.filter(figure => figure.number is not none) {
    expect driver_at(spots, camera.project(figure.middle())) == figure.number
  }
}
