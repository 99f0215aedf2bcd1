// Helpers for the page tests.
import test_tabs { BrowserTab, css, open_tab }

// Starts up Cowbell Saddle. Frames are slow to paint without a GPU, so there are only two a second.
pub fn set_off() -> BrowserTab {
  tab = open_tab("/")
  tab.set_frame_rate(2)
  tab.click(css("#meadow"))
  tab
}

pub fn names_in_line(tab: BrowserTab) -> List<Text> { tab.texts(css(".driver b")) }

pub fn needs(tab: BrowserTab) -> List<Text> { tab.texts(css(".driver .need")) }

pub fn reading(tab: BrowserTab, selector: Str) -> Text { tab.texts(css(selector)).join(" | ") }
