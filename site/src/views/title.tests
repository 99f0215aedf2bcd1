import page { Rect }
import test_tabs { BoundingBox, BrowserTab, css }
import ../playing { are_apart, ask_for_tour, is_inside, open_title, plate, reading, tour_json }
import ../scene/screens { tour_plate }

with test_tabs

const windows: List<(Int, Int)> = [(1280, 800), (390, 800), (800, 370), (320, 568)]

// In the order in which Tab comes to them.
const controls: List<Text> = [
  "#meadow", "#forest", "#glacier", "#carry-on", "#tour-number", ".new-tour button",
]

// The title at its tallest, with a best tour, one to carry on, and a message.
fn fullest_title(window: (Int, Int)) -> BrowserTab {
  tab = open_title(window: window)
  tab.store(:local, "best_tour", `{"number":99999,"total":10200}`)
  tab.store(:local, "tour", tour_json(99_999, [(1900, "")], cups: 1))
  ask_for_tour(tab, "abc")
  tab
}

test "all four choices and the box show at once, and each is big enough to press" {
  set_time_limit(180s)
  window = windows[each(0..windows.size)]
  tab = fullest_title(window)
  panel = tab.bounding_box(css(".title"))
  expect is_inside(panel, BoundingBox {
    x: 0.0,
    y: 0.0,
    width: F64(window.0),
    height: F64(window.1),
  })

  expect not tab.overflows_horizontally(css("html, .title, .route, #tour, #tour button"))
  boxes = controls.map(control => tab.bounding_box(css(control)))
  expect are_apart(boxes)
  for box in boxes {
    expect is_inside(box, panel) and box.width >= 40.0 and box.height >= 40.0
  }

  for words in tab.bounding_boxes(css(".title :is(h1, b, small, label)")) {
    expect is_inside(words, panel) and words.height >= 12.0
  }
}

test "each choice can be taken by touch, and a tour's plate stays where the tags avoid it" {
  set_time_limit(180s)
  tab = fullest_title(windows[each(0..windows.size)])
  for (choice, to_go) in [
    ("#meadow", "510 m"), ("#forest", "670 m"), ("#glacier", "775 m"), ("#carry-on", "550 m"),
  ] {
    tab.tap(css(choice))
    expect reading(tab, ".to-go b") == to_go
    if choice == "#carry-on" {
      box = tab.bounding_box(css(".tour-plate"))
      Rect { x, y, width, height } = tour_plate
      expect is_inside(box, BoundingBox { x, y, width, height })
      expect not box.overlaps(tab.bounding_box(css(".top-bar")))
    }

    tab.tap("Pause and help")
    tab.tap("Choose a pass")
  }

  tab.tap("Tour number")
  expect tab.is_focused("Tour number")
  tab.type("Tour number", "417")
  for button in ["Set off", "Start tour 417"] { tab.tap(button) }
  expect plate(tab) == "Tour 417 · Pass 1 of 7 · Marks: 0 black marks"
}

test "the keyboard alone goes round the choices, types a number and answers the question" {
  set_time_limit(180s)
  tab = fullest_title(windows[each(0..windows.size)])
  tab.reload()
  for control in controls {
    expect tab.is_focused(css(control))
    tab.press(if control == controls.last() { "shift+tab" } else { "tab" })
  }

  for key in ["4", "1", "7", "enter", "escape"] { tab.press(key) }
  expect tab.is_focused("Tour number") and tab.has_text(css("#carry-on"), "tour 99999")
  for key in ["enter", "tab", "enter", "e"] { tab.press(key) }
  expect plate(tab) == "Tour 417 · Pass 1 of 7 · Marks: 0 black marks"
  expect reading(tab, "#heater small") == "Steamed up"
}
