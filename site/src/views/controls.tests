import test_tabs { BrowserTab, css, wait }
import ../playing { are_apart, is_inside, reading, set_off }
import ../rules/cupboards { Cupboard }

with test_tabs

test "on an upright tablet, a tap shuts a rattling cupboard" {
  set_time_limit(120s)
  tab = set_off()
  tab.resize(820, 1180)
  wait(23s)
  expect tab.name_of(css("#teacups")) == "Teacups cupboard: rattling, 4 left"
  expect tab.bounding_box(css("#teacups")).height >= 40.0
  tab.tap(css("#teacups"))
  expect tab.name_of(css("#teacups")) == "Teacups cupboard: shut, 4 left"
}

// Without motion, a rattling door stands at the widest of its swing.
test "on an upright tablet, the last cupboard's rattling door doesn't make the page scroll" {
  set_time_limit(120s)
  tab = set_off()
  tab.set_reduced_motion(true)
  tab.resize(820, 1180)
  wait(31s)
  expect tab.name_of(css("#pans")) == "Pans cupboard: rattling, 4 left"
  expect not tab.overflows_horizontally(css("html"))
}

// The dashboard wraps in several ways, so this goes through the widths in small steps.
test "in a window of any size, each control is big enough to press and has its own place" {
  set_time_limit(180s)
  height = each(320, 900)
  tab = set_off()
  wait(1s)
  tab.set_frame_rate(1)
  for width in (if height < 560 { 560 } else { 320 })..=1040 by 20 {
    tab.resize(width, height)
    boxes = tab.bounding_boxes(css(".controls button, .driver"))
    expect boxes.size == 8 and not tab.overflows_horizontally(css("html, .panel, .control"))
    expect are_apart(boxes)
    for box in boxes {
      expect box.width >= 40.0 and box.height >= 40.0
      expect box.x + box.width <= F64(width) and box.y + box.height <= F64(height)
    }

    // The road still has most of the window.
    expect tab.bounding_box(css("canvas")).height > F64(height) / 2.0
  }
}

test "an open cupboard's name is as wide as a shut one's, and an empty one says so" {
  set_time_limit(180s)
  tab = set_off(pass: :larch)
  shut = tab.bounding_box(css("#teacups b")).width
  wait(60s)
  expect tab.name_of(css("#teacups")) == "Teacups cupboard: open, 0 left"
  expect tab.bounding_box(css("#teacups b")).width > shut - 1.0
  expect tab.has_text(css("#teacups"), "Empty")
}

fn expect_cupboard_can_be_read(tab: BrowserTab, cupboard: Cupboard) {
  id = "#{cupboard.name}"
  (state, box) = (tab.name_of(css(id)), tab.bounding_box(css(id)))
  expect tab.has_text(css(id), "Empty") == state.contains("0 left")
  if not state.contains("open") { return }

  expect tab.has_text(css(id), cupboard.label)
  expect tab.bounding_box(css("{id} b")).width > 4.0 * F64(cupboard.label.size)
  for icon in tab.bounding_boxes(css("{id} svg")) {
    expect icon.height >= 12.0 and icon.width > 0.9 * icon.height
  }

  parts = tab.bounding_boxes(css("{id} :is(svg, b, small)"))
  doors = tab.bounding_boxes(css(".is-open .door"))
  expect are_apart(parts)
  for part in parts {
    expect is_inside(part, box) and not doors.any(door => door.overlaps(part))
  }
}

test "in any window, a cupboard can be read however full it is, and says just when it's empty" {
  set_time_limit(300s)
  tab = set_off()
  tab.resize(320, 568)
  wait(34s)

  // The teacups are open by now, and lose one every three seconds. Last of all they're shut.
  for left in [4, 3, 2, 1, 0, 0] {
    expect tab.name_of(css("#teacups")).ends_with("{left} left")
    for (width, height) in [
      (1280, 800), (1040, 800), (820, 1180), (568, 320), (360, 680), (320, 568),
    ] {
      tab.resize(width, height)
      for cupboard in Cupboard.all { expect_cupboard_can_be_read(tab, cupboard) }
    }

    if left == 0 { tab.press("a") }
    wait(3s)
  }
}

fn expect_controls_can_be_read_and_touched(tab: BrowserTab, width: Int, height: Int) {
  tab.resize(width, height)
  expect not tab.overflows_horizontally(css("html, .panel, .control"))
  boxes = tab.bounding_boxes(css(".controls button, .driver, .top-bar button"))
  expect are_apart(boxes)
  for box in boxes {
    expect box.x + box.width <= F64(width) and box.y + box.height <= F64(height)
  }

  for id in ["#floor-it", "#turnout", "#water", "#heater"] {
    box = tab.bounding_box(css(id))
    expect box.width >= 40.0 and box.height >= 40.0
    for words in tab.bounding_boxes(css("{id} :is(b, small)")) {
      expect words.height >= 11.0 and is_inside(words, box)
    }
  }
}

test "whether Floor it is ready, running or used, it and the other controls can be read and touched" {
  set_time_limit(180s)
  tab = set_off()

  // This brings up the longest label.
  tab.press("t")
  for state in ["Ready", "10 s left", "Used"] {
    if state == "10 s left" { tab.tap(css("#floor-it")) }
    if state == "Used" { wait(11s) }
    expect reading(tab, "#floor-it small") == state
    for (width, height) in [
      (1280, 800), (960, 600), (390, 800), (360, 680), (800, 370), (568, 320), (320, 568),
    ] {
      expect_controls_can_be_read_and_touched(tab, width, height)
    }
  }
}
