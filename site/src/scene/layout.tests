const size = pixel(20.0, 10.0)

test "something that's half out of the picture is moved just inside it" {
  layout = Layout { size: pixel(100.0, 60.0), taken: [] }
  expect layout.nearest_room(pixel(50.0, 30.0), size) == pixel(50.0, 30.0)
  expect layout.nearest_room(pixel(100.0, 0.0), size) == pixel(89.0, 6.0)
}

test "it goes to the nearest side of what's in its way, unless there's no room on that side" {
  layout = Layout {
    size: pixel(100.0, 60.0),
    taken: [rect_at(pixel(70.0, 45.0), pixel(50.0, 20.0))],
  }

  expect layout.nearest_room(pixel(47.0, 50.0), size) == pixel(34.0, 50.0)
  expect layout.nearest_room(pixel(90.0, 52.0), size) == pixel(90.0, 29.0)
  expect layout.nearest_room(pixel(50.0, 30.0), pixel(60.0, 40.0)) is none
}
