// The map of the climb, and what shares the top of the picture with it.
import test_tabs { BoundingBox, BrowserTab, css, open_blank_tab, wait }
import ../playing { is_inside, open_phone, plate, reading }

with test_tabs

// Carries on with a tour from the foot of this pass, counting from 1.
fn drive_tour(tab: BrowserTab, number: Int, pass: Int) {
  outcomes = List.filled(pass - 1, `{"points":900,"stickers":["courtesy","daylight"]}`).join(",")
  saved = `{"number":` + "{number}" + `,"cups":2,"stragglers":[],"outcomes":[` + outcomes + "]}"
  tab.store(:local, "tour", saved)
  tab.click(css("#carry-on"))
}

fn are_apart(boxes: [BoundingBox]) -> Bool {
  for i, box in boxes {
    if boxes[..i].any(other => other.overlaps(box)) { return false }
  }

  true
}

// The share of the road's length that's under a mark, or more where two marks overlap.
fn share_hidden(tab: BrowserTab) -> F64 {
  legs = tab.bounding_boxes(css(".leg"))
  marks = tab.bounding_boxes(css(".mark")).filter(mark => legs.any(leg => leg.overlaps(mark)))
  marks.sum(mark => mark.width) / legs.sum(leg => leg.width)
}

test "on a phone, the Old Kettle's map has a turnout, a spring, a turnout and a spring, all apart" {
  set_time_limit(120s)
  (width, height) = each((320, 568), (390, 800))
  tab = open_phone(width, height)
  tab.tap(css("#glacier"))
  wait(10s)
  expect tab.texts(css(".stop")) == ["P", "", "P", ""] and tab.count(css(".stop svg")) == 2
  expect are_apart(tab.bounding_boxes(css(".mark"))) and share_hidden(tab) <= 0.5

  // The shortest stretch is 35 m long.
  for leg in tab.bounding_boxes(css(".leg")) { expect leg.width >= 8.0 and leg.height >= 6.0 }
}

test "on a phone, the marks on the third pass of tour 417 are apart, and clear of its plate" {
  set_time_limit(120s)
  (width, height) = each((320, 568), (390, 800))
  tab = open_phone(width, height)
  drive_tour(tab, 417, 3)
  wait(10s)
  expect plate(tab) == "Tour 417 · Pass 3 of 7 · Marks: 0 black marks"
  expect are_apart(tab.bounding_boxes(css(".mark, .tour-plate, .top-bar button")))
}
