import test_tabs { css, wait }
import ./playing { names_in_line, needs, reading, set_off }

with test_tabs

test "a driver with enough road goes past when waved" {
  tab = set_off()
  wait(10s)

  // The van has come 33 m toward a bend at 95 m, and the last 2 m don't count.
  expect reading(tab, ".clear-road strong") == "60 m"
  expect needs(tab) == ["18 m"] and tab.count(css(".has-room")) == 1
  tab.click("Wave Zuzu past")
  expect needs(tab) == ["Going"]
  wait(2s)
  expect names_in_line(tab).is_empty()
}

test "a driver without enough road stays in line when waved" {
  tab = set_off()
  wait(20s)
  expect needs(tab) == ["18 m", "40 m"]
  tab.click("Wave Dr. Okafor past")
  wait(4s)
  expect names_in_line(tab) == ["Zuzu", "Dr. Okafor", "Big Ueli"]
}
