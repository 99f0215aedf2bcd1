// The advice that the page gives, on drives that anyone can repeat.
import test_tabs { BrowserTab, css, wait }
import ./playing { ask_for_tour, names_in_line, needs, open_title, reading, set_off, small_window }

with test_tabs

fn advice(tab: BrowserTab) -> Text { reading(tab, ".advice span") }

test "the first drive goes as README.md shows it" {
  set_time_limit(120s)
  tab = set_off()
  wait(10s)
  expect reading(tab, ".clear-road strong") == "60 m"
  expect names_in_line(tab) == ["Zuzu"] and needs(tab) == ["18 m"]
  expect advice(tab) == "When a driver's tag turns green, click them to wave them past."
  tab.press("1")
  wait(2s)
  expect reading(tab, "#cards") == "Nobody in the mirror. Enjoy it while it lasts."
  wait(8s)
  expect names_in_line(tab) == ["Dr. Okafor"] and advice(tab) == ""
}

test "Larch Gap doesn't teach, and says nothing of the teacups until they're falling out" {
  set_time_limit(120s)
  tab = set_off(pass: :larch)
  wait(10s)
  expect names_in_line(tab) == ["Zuzu"] and advice(tab) == ""
  wait(14s)
  expect tab.name_of(css("#teacups")) == "Teacups cupboard: rattling, 4 left" and advice(tab) == ""
  wait(4s)
  expect advice(tab) == "The teacups are falling out! Shut their door."
}

test "a tour's pass doesn't teach, though it has Cowbell Saddle's landscape" {
  set_time_limit(120s)
  tab = open_title()
  ask_for_tour(tab, "2")
  expect tab.name_of(css("canvas")) == "The van climbing Haymaker Hill"
  wait(10s)
  expect tab.count(css(".driver")) == 1 and advice(tab) == ""
}

test "the advice leads a long line into a turnout, and the van out again" {
  set_time_limit(180s)
  tab = set_off(window: small_window)
  wait(73s)
  expect advice(tab) == "A turnout is coming up. Pull in to let them all by."
  tab.press("t")
  wait(23s)
  expect advice(tab) == "The line is going by, and the engine is cooling."
  expect reading(tab, "#turnout small") == "7 still to go by"
  wait(12s)
  expect advice(tab) == "That's everyone. Pull out before you lose the light."
}

test "with an empty jug and a hot radiator, the advice is to try the heater, until it's on" {
  set_time_limit(180s)
  tab = set_off(pass: :kettle, window: small_window)
  for pause in [20s, 13s] {
    wait(pause)
    tab.press("w")
  }

  wait(21s)
  expect reading(tab, ".radiator strong, #water small") == "110 °C | Jug empty"
  expect advice(tab) == "The radiator is about to boil. Try the heater."
  tab.press("e")
  expect advice(tab) == ""
}
