// The Floor it button, and what the dashboard says of it.
import test_tabs { BrowserTab, becomes_true, css, wait }
import ../playing { needs, reading, set_off, small_window }

with test_tabs

fn dashboard(tab: BrowserTab) -> Text { reading(tab, ".dial strong, #floor-it small") }

fn state(tab: BrowserTab) -> Text { reading(tab, "#floor-it small") }

test "F adds half to the speed for ten seconds and 10 degrees to the heat, and only once" {
  set_time_limit(180s)
  tab = set_off(window: small_window)
  wait(14s)
  expect dashboard(tab) == "15 km/h | Ready | 84 °C" and needs(tab)[0] == "18 m"
  tab.press("f")
  expect dashboard(tab) == "22 km/h | 10 s left | 94 °C" and needs(tab)[0] == "21 m"
  wait(3s)
  tab.press("f")
  expect dashboard(tab) == "22 km/h | 7 s left | 95 °C"
  wait(5s)
  expect dashboard(tab) == "21 km/h | 2 s left | 96 °C"
  wait(2s)
  expect dashboard(tab) == "14 km/h | Used | 98 °C" and needs(tab)[0] == "18 m"

  // The van is between 111 and 112 m up a road of 510.
  expect reading(tab, ".progress b") == "398 m | 2:11"
  tab.press("e")
  wait(50s)
  before = dashboard(tab)
  tab.press("f")
  expect dashboard(tab) == before and state(tab) == "Used"
}

test "at 112 degrees it boils the van over, and stays used once that has cooled" {
  set_time_limit(180s)
  tab = set_off(window: small_window)
  expect becomes_true(2m, () => reading(tab, ".radiator strong") == "112 °C")
  tab.click(css("#floor-it"))
  expect dashboard(tab) == "4 km/h | Used | 120 °C" and tab.is_visible("Boiled over")
  wait(12s)
  expect tab.is_visible("Radiator") and state(tab) == "Used"
}

test "it does nothing in a turnout, and what's left of it is lost at the next" {
  set_time_limit(300s)
  tab = set_off(window: small_window)
  for key in ["e", "t"] { tab.press(key) }
  expect becomes_true(2m, () => tab.has_text(css("#turnout"), "Pull out"))
  heat = reading(tab, ".radiator strong")
  tab.press("f")
  expect dashboard(tab) == "0 km/h | Not now | {heat}" and tab.is_disabled(css("#floor-it"))
  tab.press("t")
  expect becomes_true(10s, () => state(tab) == "Ready")
  tab.press("t")
  expect becomes_true(
    2m,
    () => ["Turnout in 20 m", "Turnout in 19 m"].has(reading(tab, "#turnout small")),
  )
  tab.press("f")
  expect state(tab) == "10 s left"
  expect becomes_true(7s, () => tab.has_text(css("#turnout"), "Pull out"))
  expect reading(tab, ".progress b").starts_with("70 m")
  tab.press("t")
  expect becomes_true(10s, () => tab.has_text(css("#turnout"), "Pull in"))
  expect dashboard(tab).starts_with("4 km/h | Used")
}

test "a pause takes none of the ten seconds, and tells of them" {
  set_time_limit(120s)
  tab = set_off(window: small_window)
  wait(2s)
  tab.click(css("#floor-it"))
  wait(4s)

  // The keys still work, though the button that had the focus has been disabled.
  tab.press("p")
  expect tab.has_text(css("dialog"), "half as fast again for ten seconds. It adds 10 °C")
  expect tab.has_text(css("dialog .keys"), "Floor it")
  wait(1m)
  tab.press("p")
  expect state(tab) == "6 s left"
}

test "it isn't ready while someone is overtaking in a tight gap, and is once they're by" {
  set_time_limit(120s)
  tab = set_off(window: small_window)
  wait(20s)
  expect reading(tab, ".clear-road strong") == "18 m"
  for key in ["1", "f"] { tab.press(key) }
  expect needs(tab)[0] == "Going" and dashboard(tab) == "15 km/h | Not now | 86 °C"
  wait(2s)
  expect dashboard(tab) == "15 km/h | Ready | 86 °C"
}
