import test_tabs { css, wait }
import ./playing { names_in_line, needs, reading, set_off }

with test_tabs

test "the keys work the van" {
  set_time_limit(120s)
  tab = set_off()
  wait(10s)
  for key in ["9", "1", "t", "e"] { tab.press(key) }
  expect needs(tab) == ["Going"] and tab.has_text(css("#turnout"), "Don't pull in")
  expect reading(tab, "#heater small") == "Steamed up"
}

test "a number key means a place in the line, after others have left it" {
  set_time_limit(120s)
  tab = set_off()
  wait(10s)
  tab.press("1")
  wait(10s)
  expect names_in_line(tab) == ["Dr. Okafor"]
  wait(4s)
  tab.press("2")
  expect reading(tab, ".advice") == "There wasn't enough clear road for Big Ueli."
  wait(1s)
  tab.press("1")
  expect names_in_line(tab) == ["Dr. Okafor", "Big Ueli"] and needs(tab)[0] == "Going"
}

test "a held key waves on only one driver" {
  set_time_limit(120s)
  tab = set_off()
  wait(10s)
  tab.key_down("1")
  wait(28s)
  tab.key_repeat("1")
  expect names_in_line(tab)[0] == "Dr. Okafor" and needs(tab)[0] == "32 m"
}
