import json
import test_tabs { BrowserTab, css, wait }
import ../playing {
  ask_for_tour, is_inside, names_in_line, open_title, plate, reading, tour_json, wait_for_summit,
}
import ../rules/careful { play_well }
import ../rules/score
import ../rules/trip { Trip, run }

with test_tabs

fn score_shown(tab: BrowserTab) -> Int {
  reading(tab, ".total dd").replace(",", "").to_int() else panic("the score should be a number")
}

test "after a pass of doing nothing all ten follow you, and a second such pass ends the tour" {
  set_time_limit(400s)
  tab = open_title()
  ask_for_tour(tab, "417")
  wait(50s)
  tab.press("w")
  wait_for_summit(tab)

  (first, signed) = (score_shown(tab), tab.texts(css(".signature b")))
  expect tab.count(css(".complaint")) == 10 and tab.texts(css(".stragglers li")) == signed
  expect tab.texts(css(".tour-total p")) == [
    "Tour 417 · Pass 1 of 7",
    "Total {first}",
    "Missing Good Manners is a black mark. Missing Home by Dusk is a black mark.",
  ]
  expect reading(tab, ".next-pass h2, .facts, .water")
    == "Tomorrow: Yodel Top | 550 m, 12 drivers and 2:50 of daylight | The jug has 1 cup."
  expect tab.count(css(".chart .leg")) == road(417, 1).legs.size
  expect tab.texts(css(".summit button")) == ["On to Yodel Top", "Stop for the night"]
  expect not tab.overflows_horizontally(css(".summit"))

  tab.click("On to Yodel Top")
  tab.resize(1280, 800)
  expect plate(tab) == "Tour 417 · Pass 2 of 7 · Marks: 2 black marks"
  expect names_in_line(tab) == signed and reading(tab, ".progress b") == "550 m | 2:50"
  expect reading(tab, ".radiator strong, #water small") == "80 °C | 1 cup left"
  expect tab.name_of(css("#teacups")) == "Teacups cupboard: shut, 4 left"
  tab.resize(390, 700)
  wait_for_summit(tab)

  next = score_shown(tab)
  expect tab.count(css(".note")) == 12 and tab.texts(css(".signature b"))[..10] == signed
  expect reading(tab, ".ending h2") == "The tour ends here"
  expect reading(tab, ".tour-total b") == "Total {first + next}"
  expect tab.name_of(css(".tour-total .marks")) == "4 black marks"
  expect tab.texts(css(".passes td:is(:first-child, :last-child)"))
    == ["1. Mitten Saddle", "{first}", "2. Yodel Top", "{next}"]
  expect tab.texts(css(".summit button")) == ["Choose a pass"]
  expect not tab.overflows_horizontally(css(".summit"))
}

// It has two black marks and 6,000 points.
fn after_six_passes(number: Int) -> Text {
  tour_json(number, [
    (900, "courtesy daylight intact"),
    (1100, "courtesy daylight intact"),
    (-50, "daylight"),
    (1250, "courtesy daylight"),
    (1300, "courtesy intact"),
    (1500, "courtesy daylight"),
  ])
}

// The good player drives a trip of their own, and presses the same keys on the page.
fn drive_well(tab: BrowserTab, take trip: Trip) -> Trip {
  while not trip.is_over() {
    wait(1s)
    run(edit trip, 1)
    if trip.is_over() { break }
    for key in play_well(edit trip, :plays_well) { tab.press(key) }
  }

  wait_for_summit(tab)
  trip
}

test "with two marks, a seventh pass with both stickers gets you home, and a late one doesn't" {
  set_time_limit(600s)
  (number, heading, stickers, marks) = each(
    (3, "Welcome home!", "Good Manners: earned, Home by Dusk: earned", "2 black marks"),
    (4, "The tour ends here", "Good Manners: earned, Home by Dusk: not earned", "3 black marks"),
  )
  tab = open_title()
  tab.store(:local, "tour", after_six_passes(number))
  tab.click(css("#carry-on"))
  expect plate(tab) == "Tour {number} · Pass 7 of 7 · Marks: 2 black marks"
  expect reading(tab, ".to-go b") == "800 m"
  trip = drive_well(tab, json.decode<Tour>(after_six_passes(number)).next_trip())

  (points, total) = (score.points(trip), (6000 + score.points(trip)).with_commas())
  expect reading(tab, ".ending h2") == heading and tab.count(css(".note")) == 22
  expect reading(tab, ".tour-total b") == "Total {total}"
  expect tab.name_of(css(".tour-total .marks")) == marks
  expect reading(tab, ".passes td:last-child")
    == "900 | 1,100 | -50 | 1,250 | 1,300 | 1,500 | {points.with_commas()}"
  expect stickers_listed(tab, 5)
    == "Good Manners: earned, Home by Dusk: not earned, In One Piece: earned"
  expect stickers_listed(tab, 7) == "{stickers}, In One Piece: not earned"

  for (width, height) in [(1280, 800), (800, 370), (320, 568)] {
    tab.resize(width, height)
    expect is_inside(tab.bounding_box(css(".ending p")), tab.bounding_box(css(".ending")))
    expect not tab.overflows_horizontally(css(".summit, .passes div, .tour-total"))
    expect is_inside(tab.bounding_box(css(".passes table")), tab.bounding_box(css(".passes")))
  }

  tab.click("Choose a pass")
  for _ in 0..2 {
    expect tab.count(css("#carry-on")) == 0
      and reading(tab, ".best-tour") == "Best {total}, on tour {number}"
    expect reading(tab, ".best") == "10 drivers | 16 drivers | 22 drivers"
    tab.reload()
  }

  ask_for_tour(tab, "5")
  expect plate(tab) == "Tour 5 · Pass 1 of 7 · Marks: 0 black marks"
}

fn stickers_listed(tab: BrowserTab, row: Int) -> Text {
  [1, 2, 3]
    .map(i => tab.name_of(css(".passes tr:nth-child({row}) .sticker:nth-child({i})")))
    .join(", ")
}
