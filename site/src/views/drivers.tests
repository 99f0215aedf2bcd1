import test_tabs { BrowserTab, becomes_true, css, wait }
import ../playing { is_inside, reading, set_off }

with test_tabs

// The places in the line of the cards that can be seen whole.
fn whole_cards(tab: BrowserTab) -> List<Int> {
  (row, cards) = (tab.bounding_box(css(".drivers ol")), tab.bounding_boxes(css(".driver")))
  List.filled_by(cards.size, place => place).filter(place => is_inside(cards[place], row))
}

// What's shown as the count of the rest, if there are any.
fn expect_rest_are_counted(tab: BrowserTab) {
  rest = tab.count(css(".driver")) - whole_cards(tab).size
  expect reading(tab, ".more") == (if rest == 0 { "" } else { "+{rest}" })
}

test "of a line of 11, nine cards fit at 1280 and five at 390, and the rest are counted" {
  set_time_limit(240s)
  tab = set_off(pass: :kettle)
  tab.resize(390, 800)
  wait(150s)
  expect tab.count(css(".driver")) == 11
  for (width, least) in [(390, 5), (1280, 9)] {
    tab.resize(width, 800)
    expect whole_cards(tab).size >= least
    expect_rest_are_counted(tab)
  }
}

test "a card that was out of sight waves its own driver, and the count follows the line down" {
  set_time_limit(240s)
  tab = set_off()
  tab.resize(390, 800)
  tab.click(css("#turnout"))
  expect becomes_true(2m, () => tab.count(css(".driver")) == 7)
  tab.click(css(".more"))
  expect whole_cards(tab) == [2, 3, 4, 5, 6] and reading(tab, ".more") == "+2"
  last = css("li:last-child .driver")
  name = tab.name_of(last).replace("Wave ", "").replace(" past", "")
  tab.click(last)
  expect reading(tab, ".advice") == "There wasn't enough clear road for {name}."

  for length in reverse 3..7 {
    expect becomes_true(1m, () => tab.count(css(".driver")) <= length)
    expect_rest_are_counted(tab)
  }

  expect tab.count(css(".more")) == 0
}

fn expect_cards_can_be_read(tab: BrowserTab) {
  cards = tab.bounding_boxes(css(".driver"))
  (kinds, figures) = (tab.bounding_boxes(css(".who svg")), tab.bounding_boxes(css(".need")))
  expect not tab.overflows_horizontally(css("html, .drivers, .driver, .need"))
  for i, card in cards {
    expect card.width >= 40.0 and card.height >= 40.0
    expect is_inside(kinds[i], card) and kinds[i].width >= 12.0
    expect is_inside(figures[i], card) and not figures[i].overlaps(kinds[i])

    // The bottom of the card is left for the bar that shows their patience.
    expect figures[i].y + figures[i].height <= card.y + card.height - 5.0
  }
}

// Pressing the count goes through the whole line, and comes back to its front.
fn expect_all_are_within_reach(tab: BrowserTab) {
  var seen = Set.of(whole_cards(tab))
  expect seen.has(0)
  for _ in 0..tab.count(css(".driver")) {
    if tab.count(css(".more")) == 0 { break }
    tab.click(css(".more"))
    expect_rest_are_counted(tab)
    if whole_cards(tab).has(0) { break }
    for place in whole_cards(tab) { seen.add(place) }
  }

  expect seen.size == tab.count(css(".driver")) and whole_cards(tab).has(0)
}

test "for a line of any length in any window, each card can be read, or is counted and reached" {
  set_time_limit(600s)
  tab = set_off(pass: :kettle)
  for length in [1, 3, 4, 5, 6, 7, 10, 15, 22] {
    tab.resize(320, 568)
    expect becomes_true(3m, () => tab.count(css(".driver")) == length)
    expect_rest_are_counted(tab)
    for (width, height) in [(320, 568), (390, 800), (800, 370), (820, 1180), (1280, 800)] {
      tab.resize(width, height)
      expect_cards_can_be_read(tab)
      expect_rest_are_counted(tab)
      expect_all_are_within_reach(tab)
    }
  }
}
