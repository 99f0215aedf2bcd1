// Stopping a tour for the night, and carrying on.
import test_tabs { BrowserTab, css, wait }
import ./playing {
  ask_for_tour, names_in_line, open_title, plate, reading, tour_json, wait_for_summit,
}

with test_tabs

const big_ueli = `{"spent":600,"driver":{"name":"Big Ueli","kind":"milk_truck","patience":54,"errand":"Hauling the morning milk","thanks":"Fresh.","complaint":"Cheese."}}`

// A tour after a first pass of 900 points, with a milk truck behind the van.
fn after_one_pass(number: Int = 417, stickers: Str = "courtesy daylight", cups: Int = 1) -> Text {
  tour_json(number, [(900, stickers)], cups: cups, stragglers: big_ueli)
}

const not_yet_driven = tour_json(417, [])

const logbook_json = `{"entries":{"meadow":{"best":1072,"stickers":["courtesy","intact"]}}}`

fn title_with(tour: Str) -> BrowserTab {
  tab = open_title()
  tab.store(:local, "tour", tour)
  tab.store(:local, "logbook", logbook_json)
  tab.reload()
  tab.set_frame_rate(2)
  tab
}

fn offer(tab: BrowserTab) -> Text { reading(tab, "#carry-on") }

// All that shows at the foot of a pass, in a window that's wide enough for the drivers' names.
fn foot(tab: BrowserTab) -> (Text, List<Text>, Text) {
  tab.resize(1280, 800)
  shown = (plate(tab), names_in_line(tab), reading(tab, ".progress b, .dial strong, #water small"))
  tab.resize(390, 700)
  shown
}

test "a reload at a guest book keeps its pass, and one on the road goes back to the foot" {
  set_time_limit(400s)
  tab = title_with(after_one_pass())
  tab.click(css("#carry-on"))
  wait_for_summit(tab)
  total = 900 + (reading(tab, ".total dd").to_int() else panic("the score should be a number"))
  line = tab.texts(css(".stragglers li"))
  expect reading(tab, ".tour-total b") == "Total {total.with_commas()}"
  expect line.size == 12 and line[0] == "Big Ueli"

  for is_reloaded in [true, true, false] {
    if is_reloaded {
      tab.reload()
      expect offer(tab) == "Carry on with tour 417 Pass 3 of 7 · Total {total.with_commas()}"
      tab.click(css("#carry-on"))
    } else {
      tab.press("p")
      tab.click("Start again")
    }

    expect foot(tab)
      == (
        "Tour 417 · Pass 3 of 7 · Marks: 2 black marks",
        line,
        "600 m | 3:25 | 8 km/h | 80 °C | 1 cup left",
      )
    wait(60s)
    tab.press("w")
    expect reading(tab, "#water small") == "Jug empty"
  }

  expect tab.stored(:local, "logbook") == logbook_json
}

test "Floor it is ready at the foot of each pass, after starting again, a reload or a summit" {
  set_time_limit(400s)
  tab = title_with(after_one_pass())
  tab.click(css("#carry-on"))
  for next in ["start again", "reload", "drive on"] {
    tab.press("f")
    expect reading(tab, "#floor-it small") == "10 s left"
    wait(1s)
    if next == "start again" {
      tab.press("p")
      tab.click("Start again")
    } else if next == "reload" {
      tab.reload()
      tab.click(css("#carry-on"))
    } else {
      wait_for_summit(tab)
      tab.click(css(".next-pass .primary"))
    }

    expect reading(tab, "#floor-it small, .radiator strong") == "Ready | 80 °C"
  }

  expect plate(tab).contains("Pass 3 of 7")
}

test "after passes of 900 and 1,100 points, the title offers the third with a total of 2,000" {
  set_time_limit(120s)
  passes = [(900, "courtesy daylight"), (1100, "courtesy")]
  tab = title_with(tour_json(417, passes, cups: 1, stragglers: big_ueli))
  expect offer(tab) == "Carry on with tour 417 Pass 3 of 7 · Total 2,000"
  expect tab.name_of(css("#carry-on .marks")) == "1 black mark"
}

test "an unfinished tour outlasts a bad number, a refusal to replace it, and one of the three passes" {
  set_time_limit(400s)
  tab = title_with(after_one_pass())
  for typed in ["0", "100000", "4.5", "abc"] {
    ask_for_tour(tab, typed)
    expect tab.count(css("#tour [role=alert]")) == 1 and tab.count(css("dialog")) == 0
  }

  ask_for_tour(tab, "5")
  expect tab.is_visible("Give up tour 417?")
  tab.click("Keep my tour")
  tab.click(css("#forest"))
  wait_for_summit(tab)
  expect tab.count(css(".tour-total")) == 0
  tab.click("Choose a pass")
  expect offer(tab) == "Carry on with tour 417 Pass 2 of 7 · Total 900"
  expect tab.count(css(".best-tour")) == 0
  expect tab.stored(:local, "tour") == after_one_pass()
  expect reading(tab, "#meadow .best") == "Best 1,072" and tab.count(css("#meadow .missing")) == 1

  ask_for_tour(tab, "5")
  tab.click("Start tour 5")
  expect plate(tab) == "Tour 5 · Pass 1 of 7 · Marks: 0 black marks"
  tab.press("e")
  expect reading(tab, "#heater small") == "Steamed up"
  tab.reload()
  expect offer(tab) == "Carry on with tour 5 Pass 1 of 7 · Total 0"
}

test "asking for the tour that's under way begins it afresh, but only after a yes" {
  set_time_limit(400s)
  tab = open_title()
  ask_for_tour(tab, "417")
  wait_for_summit(tab)
  tab.click("Stop for the night")
  expect offer(tab) == "Carry on with tour 417 Pass 2 of 7 · Total -160"
  overnight = tab.stored(:local, "tour")

  ask_for_tour(tab, "417")
  expect tab.is_visible("Give up tour 417?")
  tab.click("Keep my tour")
  expect offer(tab) == "Carry on with tour 417 Pass 2 of 7 · Total -160"
  expect tab.stored(:local, "tour") == overnight

  ask_for_tour(tab, "417")
  tab.click("Start tour 417")
  expect plate(tab) == "Tour 417 · Pass 1 of 7 · Marks: 0 black marks"
  expect reading(tab, ".to-go b") == "500 m"
}

// The first tab is left asking whether to give up tour 417 for tour 5, and this returns a second.
fn leave_question_open(first: BrowserTab) -> BrowserTab {
  ask_for_tour(first, "5")
  expect first.is_visible("Give up tour 417?")
  first.hide()
  open_title()
}

test "a yes about tour 417 doesn't give up a tour that another tab has started since" {
  set_time_limit(400s)
  first = title_with(not_yet_driven)
  other = leave_question_open(first)
  ask_for_tour(other, "9")
  other.click("Start tour 9")
  wait_for_summit(other)
  first.show()
  first.click("Start tour 5")
  expect first.is_visible("Give up tour 9?")
  first.click("Keep my tour")
  first.reload()
  expect offer(first).starts_with("Carry on with tour 9 Pass 2 of 7")

  // It's all done again, with a yes to the second question.
  tour_9 = first.stored(:local, "tour")
  first.store(:local, "tour", not_yet_driven)
  ask_for_tour(first, "5")
  first.store(:local, "tour", tour_9)
  for question in ["Give up tour 417?", "Give up tour 9?"] {
    expect first.is_visible(question)
    first.click("Start tour 5")
  }

  expect plate(first) == "Tour 5 · Pass 1 of 7 · Marks: 0 black marks"
}

test "a yes about tour 417 still holds once another tab has driven on with it, or ended it" {
  set_time_limit(400s)
  has_ended = each(false, true)
  with_two_marks = after_one_pass(stickers: "")
  first = title_with(if has_ended { with_two_marks } else { not_yet_driven })
  other = leave_question_open(first)
  other.click(css("#carry-on"))
  wait_for_summit(other)
  best = other.stored(:local, "best_tour")
  expect (best is not none) == has_ended

  first.show()
  first.click("Start tour 5")
  expect plate(first) == "Tour 5 · Pass 1 of 7 · Marks: 0 black marks"
  first.reload()
  expect offer(first) == "Carry on with tour 5 Pass 1 of 7 · Total 0"
  expect first.stored(:local, "best_tour") == best
  expect reading(first, ".best-tour").ends_with("on tour 417") == has_ended
}

// A tab that the browser has frozen doesn't hear what the others save.
test "the question is about the tour that's really saved, even one that this tab hasn't heard of" {
  set_time_limit(120s)
  tab = open_title()
  tab.store(:local, "tour", after_one_pass(), is_heard: false)
  ask_for_tour(tab, "5")
  expect tab.is_visible("Give up tour 417?")

  tour_9 = after_one_pass(number: 9)
  tab.store(:local, "tour", tour_9, is_heard: false)
  tab.click("Start tour 5")
  expect tab.is_visible("Give up tour 9?")
  tab.click("Keep my tour")
  expect offer(tab) == "Carry on with tour 9 Pass 2 of 7 · Total 900"
  expect tab.stored(:local, "tour") == tour_9
}

test "a double click on one question's yes doesn't answer the next" {
  set_time_limit(120s)
  tab = title_with(after_one_pass())
  ask_for_tour(tab, "5")
  tab.store(:local, "tour", after_one_pass(number: 9))
  tab.double_click("Start tour 5")
  expect tab.is_visible("Give up tour 9?")
}

test "a saved tour that can't be read is dropped, and a new one starts with no question" {
  set_time_limit(120s)
  tab = title_with(each(after_one_pass()[..60], "[]", after_one_pass(cups: 9)))
  expect offer(tab) == "" and reading(tab, "#meadow .best") == "Best 1,072"
  ask_for_tour(tab, "5")
  tab.reload()
  expect offer(tab) == "Carry on with tour 5 Pass 1 of 7 · Total 0"
}

test "a tour that can't be read leaves the best one alone" {
  set_time_limit(120s)
  tab = title_with("\{")
  tab.store(:local, "best_tour", `{"number":77,"total":5200}`)
  tab.reload()
  expect offer(tab) == "" and reading(tab, ".best-tour") == "Best 5,200, on tour 77"
}

test "of two tabs that drive the same pass at once, only the first to the top counts it" {
  set_time_limit(400s)
  first = title_with(after_one_pass())
  first.click(css("#carry-on"))
  wait(5s)
  other = open_title()
  other.click(css("#carry-on"))
  if first.count(css("dialog")) == 1 { first.click("Drive on") }
  wait_for_summit(first)
  counted = first.stored(:local, "tour")
  wait_for_summit(other)
  expect first.is_visible("On to Woodsmoke Col") and other.stored(:local, "tour") == counted
  expect other.is_visible("Your tour has moved on in another tab, so this pass doesn't count.")
  other.click("Choose a pass")
  expect offer(other).contains("Pass 3 of 7")
}

test "starting again goes to the title if another tab has replaced the tour" {
  set_time_limit(120s)
  tab = title_with(after_one_pass())
  tab.click(css("#carry-on"))
  tab.store(:local, "tour", after_one_pass(number: 5))
  tab.press("p")
  tab.click("Start again")
  expect offer(tab) == "Carry on with tour 5 Pass 2 of 7 · Total 900"
}

test "a tour goes on when the browser can't save it" {
  set_time_limit(400s)
  tab = title_with(after_one_pass())
  tab.set_storage_full(true)
  ask_for_tour(tab, "5")
  tab.click("Start tour 5")
  wait_for_summit(tab)
  tab.click(css(".next-pass .primary"))
  expect plate(tab) == "Tour 5 · Pass 2 of 7 · Marks: 1 black mark"
}

test "a tour stands up to random clicks, keys and reloads" {
  set_time_limit(180s)
  tab = title_with(after_one_pass())
  tab.click(css("#carry-on"))
  tab.run_random_steps(40)
  expect tab.is_visible(css("canvas"))
}
