import test_tabs { css, open_tab, wait }

with test_tabs

test "the page opens on a green mountainside under a blue sky" {
  tab = open_tab("/")
  wait(100ms)
  (sky, ground) = (tab.color_at(css("canvas"), 5.0, 2.0), tab.color_at(css("canvas"), 900.0, 560.0))
  expect sky.b > sky.g > sky.r and ground.g > max(ground.r, ground.b)
}
