import ../rules/units { second, to_meters }
import ./course { Course }

test "a click on any vehicle or on its tag means that driver" {
  size = each(pixel(1280.0, 600.0), pixel(390.0, 500.0))
  course = Course(:meadow)
  var trip = Trip(:meadow, 1)
  for _ in 0..each(45, 82, 120) * second { trip.tick() }

  camera = Camera(course, to_meters(trip.traffic.van), size, 1.2)
  vehicles = figures.all(course, trip).filter(figure => camera.sees(figure.middle(), 0.0))
  shown = arrange(camera, vehicles)
  spots = targets(camera, vehicles, shown)
  expect shown.size >= 4 and driver_at(spots, pixel(10.0, 10.0)) is none
  for tag in shown { expect driver_at(spots, tag.center) == tag.number }
  for figure in vehicles.filter(figure => figure.number is not none) {
    expect driver_at(spots, camera.project(figure.middle())) == figure.number
  }
}

// What a phone shows this long into a trip up Cowbell Saddle.
fn on_phone(seconds: Int) -> (Camera, List<Figure>) {
  course = Course(:meadow)
  var trip = Trip(:meadow, 1)
  for _ in 0..seconds * second { trip.tick() }
  camera = Camera(course, to_meters(trip.traffic.van), pixel(390.0, 518.0), 1.0)
  (camera, figures.all(course, trip))
}

test "a tap on the corner of a tag doesn't mean the driver whose tag is next to it" {
  (camera, vehicles) = on_phone(20)
  shown = arrange(camera, vehicles)
  expect driver_at(targets(camera, vehicles, shown), shown[0].center + pixel(-20.0, 8.0)) == 0
}

test "a tap on the roof of a milk truck's cab doesn't mean the car in front" {
  (camera, vehicles) = on_phone(40)
  truck = vehicles.first_where(figure => figure.number == 2) else panic("Big Ueli is third")
  roof = camera.project(truck.pose.at(-1.0, 0.0, 2.6))
  expect driver_at(targets(camera, vehicles, arrange(camera, vehicles)), roof) == 2
}
