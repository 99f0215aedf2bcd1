import test_tabs { css, wait }
import ../playing { names_in_line, reading, set_off, small_window }

with test_tabs

test "nothing moves or answers during a pause, and no time is made up after it" {
  set_time_limit(120s)
  tab = set_off()
  wait(2s)
  tab.press("p")
  wait(30s)
  tab.press("e")
  tab.press("p")
  wait(1200ms)
  expect reading(tab, ".sunset b") == "2:31" and reading(tab, "#heater small") == "Cools, but fogs"
  tab.press("e")
  expect reading(tab, "#heater small") == "Steamed up"
}

test "leaving the tab pauses the game" {
  set_time_limit(120s)
  tab = set_off()
  tab.hide()
  wait(5s)
  tab.show()
  expect tab.is_visible("Drive on")
}

test "starting again forgets the trip so far, and giving up saves no score" {
  set_time_limit(120s)
  tab = set_off()
  tab.click(css("#heater"))
  wait(14s)
  tab.click("Pause and help")
  tab.click("Start again")
  wait(1s)
  expect names_in_line(tab) == ["Zuzu"] and reading(tab, ".radiator strong") == "80 °C"
  tab.click("Pause and help")
  tab.click("Choose a pass")
  expect reading(tab, "#meadow .best") == "10 drivers"
}

test "the browser's own shortcuts on P don't set the van going" {
  set_time_limit(120s)
  tab = set_off()
  tab.press("p")
  for keys in ["ctrl+p", "meta+p", "alt+p"] {
    tab.press(keys)
    expect tab.is_visible("Drive on")
  }
}

test "the heater leaves road that's been seen in view, as the pause screen says" {
  set_time_limit(120s)
  tab = set_off()
  tab.click(css("#heater"))
  wait(10s)

  // The bend at 95 m was in view from the start, and the van has come 33 m.
  expect reading(tab, ".clear-road strong") == "60 m"
  tab.press("p")
  expect tab.has_text(
    css("dialog"),
    "no new road comes into view beyond 30 m. Road that you've already seen stays seen.",
  )
}

test "the heater shortens a boil-over, and the pause screen says that it's no help in a turnout" {
  set_time_limit(180s)
  tab = set_off(window: small_window)
  wait(61500ms)
  tab.press("e")
  wait(6500ms)
  expect reading(tab, ".radiator .dial :is(strong, small)") == "99 °C | Boiled over"
  wait(1s)
  expect reading(tab, ".radiator .dial small") == "Radiator"
  tab.press("p")
  expect tab.has_text(
    css("dialog"),
    "Standing in a turnout, the engine cools just as fast without it.",
  )
}
