import test_tabs { becomes_true, css, wait }
import ./playing { names_in_line, needs, reading, set_off, small_window }

with test_tabs

test "a driver with enough road goes past when waved" {
  set_time_limit(120s)
  tab = set_off()
  wait(10s)

  // The van has come 33 m toward a bend at 95 m, and the last 2 m don't count.
  expect reading(tab, ".clear-road strong") == "60 m"
  expect needs(tab) == ["18 m"] and tab.count(css(".has-room")) == 1
  tab.click("Wave Zuzu past")
  expect needs(tab) == ["Going"]
  wait(2s)
  expect names_in_line(tab).is_empty()
}

test "a driver without enough road stays in line when waved" {
  set_time_limit(120s)
  tab = set_off()
  wait(20s)
  expect needs(tab) == ["18 m", "40 m"]
  tab.click("Wave Dr. Okafor past")
  expect reading(tab, ".advice") == "There wasn't enough clear road for Dr. Okafor."
  wait(4s)
  expect names_in_line(tab) == ["Zuzu", "Dr. Okafor", "Big Ueli"]
}

test "a false wave that ends a driver's patience turns their card red, and is still explained" {
  set_time_limit(120s)
  tab = set_off()
  wait(21500ms)
  expect needs(tab)[0] == "18 m" and tab.count(css(".fed-up, .has-room")) == 0
  tab.click("Wave Zuzu past")
  expect reading(tab, ".fed-up b") == "Zuzu"
  expect reading(tab, ".advice") == "There wasn't enough clear road for Zuzu."
}

test "a figure over 98 m is struck out on its card until the driver closes up" {
  set_time_limit(120s)
  tab = set_off()
  wait(25s)
  expect needs(tab) == ["18 m", "40 m", "182 m"] and reading(tab, ".need s") == "182 m"
  tab.click("Wave Big Ueli past")
  expect reading(tab, ".advice") == "There wasn't enough clear road for Big Ueli."
  wait(10s)
  expect needs(tab)[2] == "85 m" and tab.count(css("li:nth-child(3) .need s")) == 0
}

test "a card means its own driver, after others have left the line" {
  set_time_limit(120s)
  tab = set_off()
  wait(10s)
  tab.click("Wave Zuzu past")
  wait(10s)
  tab.click("Wave Dr. Okafor past")
  expect reading(tab, ".advice") == "There wasn't enough clear road for Dr. Okafor."
}

test "the gauges follow the climb" {
  set_time_limit(120s)
  tab = set_off()
  wait(10s)

  // 600 ticks of gentle slope add 3 degrees, and take the speed from 46 to 64 mm a tick.
  expect reading(tab, ".dial strong") == "13 km/h | 83 °C"
  expect reading(tab, ".progress b") == "477 m | 2:25"
  expect reading(tab, "#turnout small") == "Spring in 262 m"
}

test "the heater cools the engine, and limits the view to 30 m" {
  set_time_limit(120s)
  tab = set_off()
  tab.click(css("#heater"))
  wait(25s)
  expect reading(tab, ".radiator strong, .clear-road strong") == "28 m | 70 °C"
  expect tab.is_disabled(css("#water"))
}

test "a click quiets a rattling cupboard" {
  set_time_limit(120s)
  tab = set_off()
  wait(23s)
  expect tab.name_of(css("#teacups")) == "Teacups cupboard: rattling, 4 left"
  tab.click(css("#teacups"))
  expect tab.name_of(css("#teacups")) == "Teacups cupboard: shut, 4 left"
}

test "a stop at the spring lets everyone by and refills the jug" {
  set_time_limit(120s)
  tab = set_off()
  tab.click(css("#turnout"))
  wait(50s)
  tab.click(css("#water"))
  expect reading(tab, "#water small") == "1 cup left"
  wait(55s)
  expect reading(tab, ".control small")
    == "Not now | 0 still to go by | 2 cups left | Cools, but fogs"
  expect reading(tab, ".momentum strong") == "0 km/h" and names_in_line(tab).is_empty()
  tab.click(css("#turnout"))
  wait(1s)
  expect reading(tab, ".momentum strong") == "4 km/h"
}

test "the van drives off from a spring with two cups, though one was poured as it waited to go" {
  set_time_limit(180s)
  tab = set_off(window: small_window)
  wait(30s)
  for key in ["w", "t"] { tab.press(key) }
  expect becomes_true(1m, () => tab.has_text(css("#turnout"), "Pull out"))
  wait(1s)
  tab.press("t")
  expect reading(tab, ".radiator strong") == "114 °C"
  tab.press("w")
  expect reading(tab, "#turnout small, .radiator strong") == "After this one | 94 °C"
  expect becomes_true(10s, () => tab.has_text(css("#turnout"), "Pull in"))
  expect reading(tab, "#water small") == "2 cups left"
}

test "beyond the last turnout there's no pulling in, and the sunset clock runs out" {
  set_time_limit(180s)
  tab = set_off(window: small_window)
  wait(150s)
  for _ in 0..2 {
    expect tab.has_text(css("#turnout"), "Pull in") and tab.is_disabled(css("#turnout"))
    expect reading(tab, "#turnout small") == "No more turnouts"
    tab.press("t")
  }

  wait(4s)
  expect reading(tab, ".sunset b") == "0:01"
  wait(2s)
  expect reading(tab, ".sunset b") == "Gone"
}

test "the sound stays off after a reload" {
  set_time_limit(120s)
  tab = set_off()
  expect tab.attribute("Sound", "aria-pressed") == "true"
  tab.click("Sound")
  tab.reload()
  tab.click(css("#glacier"))
  expect tab.attribute("Sound", "aria-pressed") == "false"
}

test "the page stands up to random clicks and keys" {
  set_time_limit(180s)
  tab = set_off()
  tab.resize(800, 600)
  tab.run_random_steps(40)
  expect tab.is_visible(css("canvas"))
}
