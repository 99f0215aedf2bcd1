import test_tabs { becomes_true, css, wait }
import ../playing { reading, set_off, small_window }

with test_tabs

test "the summit has a note from every driver, and the score is kept" {
  set_time_limit(180s)
  tab = set_off(window: small_window)
  wait(10s)
  tab.click("Wave Zuzu past")
  wait(181s)

  expect reading(tab, ".summit header > *")
    == "Top of Cowbell Saddle in 3:08 | A Rolling Roadblock | 1 thank-you and 9 complaints"
  expect tab.count(css(".note")) == 10 and tab.count(css(".complaint")) == 9
  expect tab.texts(css(".note q"))[..3] == [
    "Still bubbling when I got there. You're a legend.",
    "The twins arrived before I did, and are doing well at school.",
    "I set off with milk. I'm delivering Gruyère.",
  ]
  expect tab.texts(css(".stars"))[..2] == ["★★★★★", "★☆☆☆☆"]
  expect tab.texts(css(".story"))[0] == "Waved past after 10 s."
  expect tab.count(css(".sticker.missing")) == 3 and not tab.overflows_horizontally(css(".summit"))

  // All 12 things fell out, at 15 points each, and the engine boiled 4 times, at 40.
  for_stars = 20 * tab.texts(css(".stars")).sum(stars => stars.replace("☆", "").char_count())
  expect reading(tab, ".points dd") == "{for_stars} | 0 | -180 | -160 | {for_stars - 340}"

  tab.click("On to Larch Gap")
  expect reading(tab, ".progress b") == "670 m | 3:35"
  tab.reload()
  expect reading(tab, ".best") == "Best {for_stars - 340} | 16 drivers | 22 drivers"
}

test "a score is kept for the pass that it was earned on" {
  set_time_limit(240s)
  tab = set_off(pass: :larch, window: small_window)
  expect becomes_true(6m, () => tab.count(css(".summit")) == 1)

  // The panel fades in.
  wait(1s)
  total = reading(tab, ".total dd")
  tab.click("Choose a pass")
  expect reading(tab, ".best") == "10 drivers | Best {total} | 22 drivers"
}

test "each screen takes the focus as it appears, so the keyboard alone can go round them all" {
  set_time_limit(180s)
  tab = set_off(window: small_window)
  expect becomes_true(4m, () => tab.count(css(".summit")) == 1)
  wait(1s)
  expect tab.is_focused(css(".summit"))
  tab.press("end")
  wait(1s)
  last = tab.bounding_box(css(".note:last-child"))
  expect last.y + last.height < 700.0

  for key in ["tab", "tab", "tab", "enter"] { tab.press(key) }
  expect tab.is_focused(css("#meadow"))
  for key in ["enter", "p"] { tab.press(key) }
  expect tab.is_focused("Drive on")
  for key in ["tab", "tab", "enter"] { tab.press(key) }
  expect tab.is_focused(css("#meadow"))
}

test "a late click on the road doesn't press a button, and the same click a second later does" {
  set_time_limit(240s)
  tab = set_off(window: small_window)
  wait(185s)
  expect becomes_true(10s, () => tab.count(css(".summit")) == 1)
  button = tab.bounding_box(css(".summit button", text: "Drive it again"))
  for is_late in [true, false] {
    tab.point_at(css(".stage"), button.x + button.width / 2.0, button.y + button.height / 2.0)
    tab.pointer_down()
    tab.pointer_up()
    expect tab.count(css(".note")) == (if is_late { 10 } else { 0 })
    wait(1s)
  }

  expect reading(tab, ".progress b") == "507 m | 2:34"
}
