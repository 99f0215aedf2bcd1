// Helpers for the page tests.
import test_tabs { BoundingBox, BrowserTab, becomes_true, css, open_blank_tab, open_tab, wait }
import ./rules/route { Classic }

// A small window is quicker to paint.
pub const small_window = (390, 700)

// Frames are slow to paint without a GPU, so there are only two a second.
pub fn open_title(window: (Int, Int) = small_window) -> BrowserTab {
  tab = open_tab("/")
  tab.set_frame_rate(2)
  tab.resize(window.0, window.1)
  tab
}

// Starts up one of the three passes.
pub fn set_off(pass: Classic = :cowbell, window: (Int, Int) = (1280, 800)) -> BrowserTab {
  tab = open_title(window: window)
  tab.click(css("#{pass.id}"))
  tab
}

// Opens the title on a touch screen.
pub fn open_phone(width: Int, height: Int) -> BrowserTab {
  tab = open_blank_tab()
  tab.add_touch_screen()
  tab.visit("/")
  tab.set_frame_rate(2)
  tab.resize(width, height)
  tab
}

// A tour as the browser keeps it, with each pass's points and the names of its stickers. It's
// spelled out here, so that the tests fail if what players have saved stops opening.
pub fn tour_json(number: Int, passes: [(Int, Str)], cups: Int = 2, stragglers: Str = "") -> Text {
  outcomes = passes.map(((points, stickers)) => {
    names = stickers.words().list().map(name => "\"{name}\"")
    "\{\"points\":{points},\"stickers\":[{names.join(",")}]}"
  })

  "\{\"number\":{number},\"outcomes\":[{outcomes.join(",")}],\"cups\":{cups},"
    + "\"stragglers\":[{stragglers}]}"
}

pub fn ask_for_tour(tab: BrowserTab, typed: Str) {
  tab.type("Tour number", typed)
  tab.click("Set off")
}

// The panel takes a second to fade in.
pub fn wait_for_summit(tab: BrowserTab) {
  expect becomes_true(10m, () => tab.count(css(".summit")) == 1)
  wait(1s)
}

pub fn plate(tab: BrowserTab) -> Text {
  "{reading(tab, ".tour-plate")}: {tab.name_of(css(".tour-plate .marks"))}"
}

pub fn names_in_line(tab: BrowserTab) -> List<Text> { tab.texts(css(".driver b")) }

pub fn needs(tab: BrowserTab) -> List<Text> { tab.texts(css(".driver .need")) }

pub fn reading(tab: BrowserTab, selector: Str) -> Text { tab.texts(css(selector)).join(" | ") }

// This allows half a pixel for rounding.
pub fn is_inside(inner: BoundingBox, outer: BoundingBox) -> Bool {
  inner.x > outer.x - 0.5
    and inner.y > outer.y - 0.5
    and inner.x + inner.width < outer.x + outer.width + 0.5
    and inner.y + inner.height < outer.y + outer.height + 0.5
}

pub fn are_apart(boxes: [BoundingBox]) -> Bool {
  for i, box in boxes {
    if boxes[..i].any(other => other.overlaps(box)) { return false }
  }

  true
}
