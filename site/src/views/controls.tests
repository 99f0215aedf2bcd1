import test_tabs { css, wait }
import ../playing { set_off }

with test_tabs

test "on an upright tablet, a tap shuts a rattling cupboard" {
  set_time_limit(120s)
  tab = set_off()
  tab.resize(820, 1180)
  wait(23s)
  expect tab.name_of(css("#teacups")) == "Teacups cupboard: rattling, 4 left"
  expect tab.bounding_box(css("#teacups")).height >= 40.0
  tab.tap(css("#teacups"))
  expect tab.name_of(css("#teacups")) == "Teacups cupboard: shut, 4 left"
}
