import test_tabs { css, wait }
import ../playing { set_off }

with test_tabs

test "on an upright tablet, a tap shuts a rattling cupboard" {
  set_time_limit(120s)
  tab = set_off()
  tab.resize(820, 1180)
  wait(23s)
  expect tab.name_of(css("#teacups")) == "Teacups cupboard: rattling, 4 left"
  expect tab.bounding_box(css("#teacups")).height >= 40.0
  tab.tap(css("#teacups"))
  expect tab.name_of(css("#teacups")) == "Teacups cupboard: shut, 4 left"
}

// The dashboard wraps in several ways, so this goes through the widths in small steps.
test "in a window of any size, each control is big enough to press and has its own place" {
  set_time_limit(180s)
  height = each(320, 900)
  tab = set_off()
  wait(1s)
  tab.set_frame_rate(1)
  for width in (if height < 560 { 560 } else { 320 })..=1040 by 20 {
    tab.resize(width, height)
    boxes = tab.bounding_boxes(css(".controls button, .driver"))
    expect boxes.size == 7 and not tab.overflows_horizontally(css("html, .panel, .control"))
    for i, box in boxes {
      expect box.width >= 40.0 and box.height >= 40.0
      expect box.x + box.width <= F64(width) and box.y + box.height <= F64(height)
      expect not boxes[..i].any(other => other.overlaps(box))
    }

    // The road still has most of the window.
    expect tab.bounding_box(css("canvas")).height > F64(height) / 2.0
  }
}

test "an open cupboard's name is as wide as a shut one's, and an empty one says so" {
  set_time_limit(180s)
  tab = set_off(route: :forest)
  shut = tab.bounding_box(css("#teacups b")).width
  wait(60s)
  expect tab.name_of(css("#teacups")) == "Teacups cupboard: open, 0 left"
  expect tab.bounding_box(css("#teacups b")).width > shut - 1.0
  expect tab.has_text(css("#teacups"), "Empty")
}
