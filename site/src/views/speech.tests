// What drivers say on the smallest phone, read back from the picture's pixels.
import test_tabs { BrowserTab, TestColor, css, wait }
import ../playing { ask_for_tour, needs, open_phone, reading }
import ./inks { angry_red, cream, label_green }

with test_tabs

// Whether a pill of this color shows, with nothing across it, for words of about this width. It has
// bare paper 9 pixels above and below its middle, which any other pill or leader would break.
fn shows_whole_pill(tab: BrowserTab, paper: TestColor, width: Int) -> Bool {
  for y in 75..310 by 2 {
    for x in 0..320 by width / 2 {
      if not is_bare(tab, paper, x, y) { continue }
      var left = x, right = x
      while is_bare(tab, paper, left - 1, y) { left -= 1 }
      while is_bare(tab, paper, right, y) { right += 1 }
      if right - left >= width { return true }
    }
  }

  false
}

fn is_bare(tab: BrowserTab, paper: TestColor, x: Int, top: Int) -> Bool {
  0 <= x < 320 and [top, top + 18].all(y => tab.color_at(css("canvas"), F64(x), F64(y)) == paper)
}

test "56 s into tour 417, both the label and a honk can be read in full" {
  set_time_limit(180s)
  tab = open_phone(320, 568)
  ask_for_tour(tab, "417")
  wait(56s)
  expect reading(tab, ".clear-road strong") == "12 m"
  expect shows_whole_pill(tab, label_green, 83) and shows_whole_pill(tab, angry_red, 108)
}

test "8.75 s into tour 417, both the label and the first driver's thanks can be read in full" {
  set_time_limit(180s)
  tab = open_phone(320, 568)
  tab.set_frame_rate(4)
  ask_for_tour(tab, "417")
  var is_waved = false
  for _ in 0..35 {
    wait(250ms)
    need = needs(tab).first() else continue
    if not is_waved and meters_in(need) <= meters_in(reading(tab, ".clear-road strong")) {
      tab.press("1")
      is_waved = true
    }
  }

  expect reading(tab, ".clear-road strong") == "64 m"
  expect shows_whole_pill(tab, label_green, 83) and shows_whole_pill(tab, cream, 100)
}

fn meters_in(figure: Str) -> Int {
  figure.cut(' ').0.to_int() else panic("it should be a figure")
}
