import test_tabs { BrowserTab, css, wait }
import ../playing { ask_for_tour, names_in_line, open_title, plate, reading, wait_for_summit }

with test_tabs

fn score_shown(tab: BrowserTab) -> Int {
  reading(tab, ".total dd").replace(",", "").to_int() else panic("the score should be a number")
}

test "after a pass of doing nothing all ten follow you, and a second such pass ends the tour" {
  set_time_limit(400s)
  tab = open_title()
  ask_for_tour(tab, "417")
  wait(50s)
  tab.press("w")
  wait_for_summit(tab)

  (first, signed) = (score_shown(tab), tab.texts(css(".signature b")))
  expect tab.count(css(".complaint")) == 10 and tab.texts(css(".stragglers li")) == signed
  expect tab.texts(css(".tour-total p"))[..3] == [
    "Tour 417 · Pass 1 of 7",
    "Total {first}",
    "Missing Good Manners is a black mark. Missing Home by Dusk is a black mark.",
  ]
  expect reading(tab, ".next-pass h2, .facts, .water")
    == "Tomorrow: Yodel Top | 550 m, 12 drivers and 2:50 of daylight | The jug has 1 cup."
  expect tab.count(css(".chart .leg")) == road(417, 1).legs.size
  expect tab.texts(css(".summit button")) == ["On to Yodel Top", "Stop for the night"]
  expect not tab.overflows_horizontally(css(".summit"))

  tab.click("On to Yodel Top")
  tab.resize(1280, 800)
  expect plate(tab) == "Tour 417 · Pass 2 of 7 · Marks: 2 black marks"
  expect names_in_line(tab) == signed and reading(tab, ".progress b") == "550 m | 2:50"
  expect reading(tab, ".radiator strong, #water small") == "80 °C | 1 cup left"
  expect tab.name_of(css("#teacups")) == "Teacups cupboard: shut, 4 left"
  tab.resize(390, 700)
  wait_for_summit(tab)

  second = score_shown(tab)
  expect tab.count(css(".note")) == 12 and tab.texts(css(".signature b"))[..10] == signed
  expect reading(tab, ".ending h2") == "The tour ends here"
  expect reading(tab, ".tour-total b") == "Total {first + second}"
  expect tab.name_of(css(".tour-total .marks")) == "4 black marks"
  expect tab.texts(css(".passes td:is(:first-child, :last-child)"))
    == ["1. Mitten Saddle", "{first}", "2. Yodel Top", "{second}"]
  expect tab.texts(css(".summit button")) == ["Choose a pass"]
  expect not tab.overflows_horizontally(css(".summit"))
}
