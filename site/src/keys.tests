import test_tabs { css, wait }
import ./playing { names_in_line, needs, reading, set_off }

with test_tabs

test "the keys work the van" {
  set_time_limit(120s)
  tab = set_off()
  wait(10s)
  for key in ["9", "1", "t", "e"] { tab.press(key) }
  expect needs(tab) == ["Going"] and tab.has_text(css("#turnout"), "Don't pull in")
  expect reading(tab, "#heater small") == "Steamed up"
}

test "a held key waves on only one driver" {
  set_time_limit(120s)
  tab = set_off()
  wait(10s)
  tab.key_down("1")
  wait(28s)
  tab.key_repeat("1")
  expect names_in_line(tab)[0] == "Dr. Okafor" and needs(tab)[0] == "32 m"
}
