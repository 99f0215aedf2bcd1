// The map of the climb, and what shares the top of the picture with it.
import test_tabs { BrowserTab, css, wait }
import ../playing {
  are_apart, is_inside, open_phone, open_title, plate, tour_json, wait_for_summit,
}
import ../scene/screens { window_sizes }

with test_tabs

// Carries on with a tour from the foot of this pass, counting from 1.
fn drive_tour(tab: BrowserTab, number: Int, pass: Int) {
  tab.store(:local, "tour", tour_json(number, List.filled(pass - 1, (900, "courtesy daylight"))))
  tab.click(css("#carry-on"))
}

// The share of the road's length that's under a mark, or more where two marks overlap.
fn share_hidden(tab: BrowserTab) -> F64 {
  legs = tab.bounding_boxes(css(".leg"))
  marks = tab.bounding_boxes(css(".mark")).filter(mark => legs.any(leg => leg.overlaps(mark)))
  marks.sum(mark => mark.width) / legs.sum(leg => leg.width)
}

test "on a phone, the Old Kettle's map has a turnout, a spring, a turnout and a spring, all apart" {
  set_time_limit(120s)
  (width, height) = each((320, 568), (390, 800))
  tab = open_phone(width, height)
  tab.tap(css("#glacier"))
  wait(10s)
  expect tab.texts(css(".stop")) == ["P", "", "P", ""] and tab.count(css(".stop svg")) == 2
  expect are_apart(tab.bounding_boxes(css(".mark"))) and share_hidden(tab) <= 0.5

  // The shortest stretch is 35 m long.
  for leg in tab.bounding_boxes(css(".leg")) { expect leg.width >= 8.0 and leg.height >= 6.0 }
}

test "on a phone, the marks on the third pass of tour 417 are apart, and clear of its plate" {
  set_time_limit(120s)
  (width, height) = each((320, 568), (390, 800))
  tab = open_phone(width, height)
  drive_tour(tab, 417, 3)
  wait(10s)
  expect plate(tab) == "Tour 417 · Pass 3 of 7 · Marks: 0 black marks"
  expect are_apart(tab.bounding_boxes(css(".mark, .tour-plate, .top-bar button")))
}

fn expect_map_can_be_read(tab: BrowserTab) {
  stops = tab.bounding_boxes(css(".stop"))
  expect are_apart(stops) and share_hidden(tab) <= 0.5
  expect stops.size >= 2 and stops.all(stop => stop.width >= 14.0)
  expect tab.bounding_boxes(css(".stop svg")).all(drop => drop.height >= 9.0)
}

// Of all roads, the seventh of tour 14251 has the most turnouts, and that of tour 218 has two as
// close as they can be.
test "on each screen, by touch or mouse, the map and all that's around it can be read" {
  set_time_limit(180s)
  tab = if each(true, false) { open_phone(390, 700) } else { open_title() }
  match each("#meadow", "#forest", "#glacier", "14251", "218") {
    "14251" => drive_tour(tab, 14_251, 7)
    "218" => drive_tour(tab, 218, 7)
    choice => tab.click(css(choice))
  }

  for (width, height) in window_sizes {
    tab.resize(width, height)
    expect_map_can_be_read(tab)

    panel = tab.bounding_box(css(".progress"))
    expect are_apart(tab.bounding_boxes(css(".progress :is(small, b, .stop)")))
    expect are_apart(
      tab.bounding_boxes(css(".progress :is(p, .map), .tour-plate, .top-bar button"))
    )
    for part in tab.bounding_boxes(css(".progress :is(small, b, .mark)")) {
      expect is_inside(part, panel) and part.height >= 12.0
    }

    expect not tab.overflows_horizontally(css("html, .top-bar, .progress p"))
  }
}

test "on each screen, a summit's map of tomorrow's pass can be read too" {
  set_time_limit(400s)
  tab = open_phone(320, 568)
  drive_tour(tab, 14_251, 6)
  wait_for_summit(tab)
  expect tab.count(css(".chart .stop")) == 6
  for (width, height) in window_sizes {
    tab.resize(width, height)
    expect_map_can_be_read(tab)
  }
}
