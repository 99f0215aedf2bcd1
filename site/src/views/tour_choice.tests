import test_tabs { css, wait }
import ../playing { ask_for_tour, needs, open_title, plate, reading }

with test_tabs

test "tour 417 starts 500 m from its first summit, and no tag turns green" {
  set_time_limit(120s)
  tab = open_title()
  ask_for_tour(tab, "417")
  expect reading(tab, ".progress b") == "500 m | 2:43"
  expect plate(tab) == "Tour 417 · Pass 1 of 7 · Marks: 0 black marks"
  expect tab.name_of(css("canvas")) == "The van climbing Mitten Saddle"
  wait(8s)
  expect needs(tab) == ["18 m"] and reading(tab, ".clear-road strong") == "67 m"
  expect tab.count(css(".has-room")) == 0
}

test "anything but a number from 1 to 99999 gets a message, and starts nothing" {
  set_time_limit(120s)
  tab = open_title()
  for typed in ["0", "100000", "4.5", "abc"] {
    tab.type("Tour number", typed)
    expect tab.count(css("#tour [role=alert]")) == 0
    tab.click("Set off")
    expect reading(tab, "#tour [role=alert]")
      == "Type a whole number from 1 to 99999, or leave it blank."
    expect tab.count(css(".progress")) == 0
  }
}

test "a blank box has a number drawn, and the three passes have no plate" {
  set_time_limit(120s)
  tab = open_title()
  ask_for_tour(tab, each("", " "))
  number = reading(tab, ".tour-plate").words().list()[1].to_int() else 0
  expect 1 <= number <= 99_999
  tab.press("p")
  expect tab.has_text(css("dialog"), "The third ends the tour.")
  tab.click("Choose a pass")
  tab.click(css("#forest"))
  expect tab.count(css(".tour-plate")) == 0
}
