import test_tabs { BrowserTab, css, wait }
import ../playing { is_inside, reading, set_off }

with test_tabs

// The places in the line of the cards that can be seen whole.
fn whole_cards(tab: BrowserTab) -> List<Int> {
  (row, cards) = (tab.bounding_box(css(".drivers ol")), tab.bounding_boxes(css(".driver")))
  List.filled_by(cards.size, place => place).filter(place => is_inside(cards[place], row))
}

// What's shown as the count of the rest, if there are any.
fn expect_rest_are_counted(tab: BrowserTab) {
  rest = tab.count(css(".driver")) - whole_cards(tab).size
  expect reading(tab, ".more") == (if rest == 0 { "" } else { "+{rest}" })
}

test "of a line of 11, nine cards fit at 1280 and five at 390, and the rest are counted" {
  set_time_limit(240s)
  tab = set_off(route: :glacier)
  tab.resize(390, 800)
  wait(150s)
  expect tab.count(css(".driver")) == 11
  for (width, least) in [(390, 5), (1280, 9)] {
    tab.resize(width, 800)
    expect whole_cards(tab).size >= least
    expect_rest_are_counted(tab)
  }
}
