// Opening the page in a tab, using its menus, and reading what it says.
import test_tabs { BrowserTab, css, open_blank_tab, wait }
import ../rules/levels
import ../rules/point { Way }

// The title screen. At the usual size a tab's pixels are the sea's units, and at the usual rate its
// frames are three beats apart.
pub fn open_page(
  size: (Int, Int) = (1280, 710),
  frame_rate: Int = 4,
  has_touch: Bool = false,
) -> BrowserTab {
  tab = open_blank_tab()
  if has_touch { tab.add_touch_screen() }
  tab.resize(size.0, size.1)
  tab.set_frame_rate(frame_rate)
  tab.visit("/")
  tab
}

// Chooses Play, as a finger would if the tab has touch.
pub fn open_game(
  size: (Int, Int) = (1280, 710),
  frame_rate: Int = 4,
  has_touch: Bool = false,
) -> BrowserTab {
  tab = open_page(size: size, frame_rate: frame_rate, has_touch: has_touch)
  if has_touch { tab.tap("Play") } else { tab.click("Play") }
  wait(500ms)
  tab
}

pub fn choose_level(tab: BrowserTab, name: Str) {
  tab.click("Levels")
  tab.click(css(".levels b", text: name))
}

// Opens the list, flips its "Tight ball" switch, and closes it again.
pub fn flip_tight_ball(tab: BrowserTab) {
  tab.click("Levels")
  tab.click("Tight ball")
  tab.click("Close")
}

// Opens the list, reads the result under each level's name, and closes it again.
pub fn all_listed(tab: BrowserTab) -> List<Text> {
  tab.click("Levels")
  results = tab.texts(css(".levels small"))
  tab.click("Close")
  results
}

pub fn listed(tab: BrowserTab, name: Str) -> Text {
  place = levels.all.find_where(level => level.name == name) else panic("there's no such level")
  all_listed(tab)[place]
}

pub fn yarn_sum(tab: BrowserTab) -> Text { tab.texts(css(".sum")).join("") }
pub fn lead(tab: BrowserTab) -> Text { tab.texts(css(".lead")).join("") }

pub fn spare_markers(tab: BrowserTab) -> Int {
  shown = tab.count(css(".markers .spare"))
  expect tab.name_of(css(".markers")) == shown.with_noun("spare marker")
  shown
}

// The way that the Mark button points. Its light and its name have to agree with its arrow.
pub fn pull_shown(tab: BrowserTab) -> Way? {
  button = ".pad button:nth-child(6)"
  pull = Way.all.first_where(way => tab.count(css("{button} svg.{way.name}")) == 1)
  expect tab.is_visible(css("{button}.pulling")) == (pull is not none)
  expect tab.name_of(css(button)) == (pull.map(way => "Mark, pulls {way.name}") else "Mark")
  pull
}

// The color of the Hook, Drop and Tug buttons, each with what a screen reader calls it.
pub fn move_buttons(tab: BrowserTab) -> List<Text> {
  [3, 4, 5].map(place => {
    button = ".pad button:nth-child({place})"
    is_lit = tab.count(css("{button}.ready")) == 1
    is_red = tab.count(css("{button}.unsafe")) == 1
    color = if is_red { "red" } else if is_lit { "gold" } else { "unlit" }
    "{color}: {tab.name_of(css(button))}"
  })
}

pub fn card_has_knot(tab: BrowserTab) -> Bool {
  expect tab.is_visible(css(".ending"))
  tab.has_text(css(".ending"), "you've earned a knot")
}
