// Helpers for the page tests.
import test_tabs { BrowserTab, css, open_blank_tab, wait }

// A tab whose pixels are the sea's units, and whose frames are three beats apart.
pub fn open_game() -> BrowserTab {
  tab = open_blank_tab()
  tab.resize(1280, 710)
  tab.set_frame_rate(4)
  tab.visit("/")
  wait(500ms)
  tab
}

pub fn hold(tab: BrowserTab, key: Str, time: Duration) {
  tab.key_down(key)
  wait(time)
  tab.key_up(key)
}

pub fn yarn_sum(tab: BrowserTab) -> Text { tab.texts(css(".sum")).join("") }
pub fn lead(tab: BrowserTab) -> Text { tab.texts(css(".lead")).join("") }
