// Helpers for the page tests.
import test_tabs { BrowserTab, TestColor, css, open_blank_tab, wait }

// A tab whose pixels are the sea's units, and whose frames are three beats apart.
pub fn open_game() -> BrowserTab {
  tab = open_blank_tab()
  tab.resize(1280, 710)
  tab.set_frame_rate(4)
  tab.visit("/")
  tab.click("Play")
  wait(500ms)
  tab
}

pub fn hold(tab: BrowserTab, key: Str, time: Duration) {
  tab.key_down(key)
  wait(time)
  tab.key_up(key)
}

// The color at a point in the sea, which the camera shows 30 pixels higher.
pub fn seen_at(tab: BrowserTab, x: F64, y: F64) -> TestColor {
  tab.color_at(css("canvas"), x, y - 30.0)
}

pub fn yarn_sum(tab: BrowserTab) -> Text { tab.texts(css(".sum")).join("") }
pub fn lead(tab: BrowserTab) -> Text { tab.texts(css(".lead")).join("") }

// Makes four rows, hooks the shelf from the fifth, and walks to the cool water.
pub fn finish_first_level(tab: BrowserTab) {
  hold(tab, "right", 2s)
  hold(tab, "left", 1750ms)
  hold(tab, "right", 2250ms)
  hold(tab, "left", 2500ms)
  tab.key_down("up")
  hold(tab, "right", 5s)
  tab.key_up("up")
}

pub fn choose_level(tab: BrowserTab, name: Str) {
  tab.click("Levels")
  tab.click(css(".levels b", text: name))
}
