// These check the picture itself. Ten seconds into Cowbell Saddle the van is 32.8 m up the road, a
// motorcycle is 7 m behind that, and the road is clear up to 93 m.
import test_tabs { BrowserTab, TestColor, css, wait }
import ../playing { needs, set_off }
import ../scene/camera { Camera }
import ../scene/course { Course, lane }
import ../scene/space { up }

with test_tabs

fn spot_on_road(tab: BrowserTab, at: F64, left: F64, height: F64) -> Pixel {
  (box, road) = (tab.bounding_box(css("canvas")), Course(:meadow))
  Camera(road, 32.8, pixel(box.width, box.height), 1.0)
    .project(road.place(at, left: left) + up(height))
}

fn is_painted_clear(tab: BrowserTab, at: F64) -> Bool {
  spot = spot_on_road(tab, at, lane, 0.0)
  tab.color_at(css("canvas"), spot.x, spot.y) == TestColor { r: 0x4e, g: 0xe8, b: 0xa0, a: 255 }
}

test "the green stretch runs from the van to the end of the clear road, and no further" {
  set_time_limit(120s)
  tab = set_off()
  wait(10s)
  expect [25.0, 38.0, 68.0, 90.0, 96.0].map(at => is_painted_clear(tab, at))
    == [false, true, true, true, false]
}

test "a click on a vehicle waves it past, and a click on the hillside doesn't" {
  set_time_limit(120s)
  tab = set_off()
  wait(10s)
  for (left, expected) in [(20.0, "18 m"), (-lane, "Going")] {
    spot = spot_on_road(tab, 24.6, left, 1.0)
    tab.point_at(css("canvas"), spot.x, spot.y)
    tab.pointer_down()
    tab.pointer_up()
    expect needs(tab) == [expected]
  }
}

test "on a phone the controls fit, and a tap on a vehicle waves it past" {
  set_time_limit(120s)
  tab = set_off()
  tab.resize(360, 680, pixel_ratio: 3.0)
  wait(10s)
  expect not tab.overflows_horizontally(css("html, .panel, .control, .top-bar"))
  expect tab.bounding_box(css("canvas")).height > 450.0

  spot = spot_on_road(tab, 24.6, -lane, 1.0)
  tab.finger_down(css("canvas"), spot.x, spot.y)
  tab.finger_up()
  expect needs(tab) == ["Going"]
}
