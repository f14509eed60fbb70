// Helpers for the page tests.
import test_tabs { BrowserTab, TestColor, css, open_blank_tab, wait }
import ./camera { Camera, Margins }
import ./helpers/tries { rerouted }
import ./rules/flight { Move }
import ./rules/game { Command, Game }
import ./rules/level { Leg, Level }
import ./rules/point { Point, Way }
import ./rules/route
import ./scene { Scene }

// A tab whose pixels are the sea's units, and whose frames are three beats apart.
pub fn open_game(has_touch: Bool = false) -> BrowserTab {
  tab = open_blank_tab()
  if has_touch { tab.add_touch_screen() }
  tab.resize(1280, 710)
  tab.set_frame_rate(4)
  tab.visit("/")
  tab.click("Play")
  wait(500ms)
  tab
}

pub fn hold(tab: BrowserTab, key: Str, time: Duration) {
  tab.key_down(key)
  wait(time)
  tab.key_up(key)
}

// The color at a point in the sea, which the camera shows 30 pixels higher.
pub fn seen_at(tab: BrowserTab, x: F64, y: F64) -> TestColor {
  tab.color_at(css("canvas"), x, y - 30.0)
}

pub fn yarn_sum(tab: BrowserTab) -> Text { tab.texts(css(".sum")).join("") }
pub fn lead(tab: BrowserTab) -> Text { tab.texts(css(".lead")).join("") }

pub fn spare_markers(tab: BrowserTab) -> Int {
  shown = tab.count(css(".markers .spare"))
  expect tab.name_of(css(".markers")) == shown.with_noun("spare marker")
  shown
}

// The way that the Mark button points. Its light and its name have to agree with its arrow.
pub fn pull_shown(tab: BrowserTab) -> Way? {
  button = ".pad button:nth-child(6)"
  pull = Way.all.first_where(way => tab.count(css("{button} svg.{way.name}")) == 1)
  expect tab.is_visible(css("{button}.pulling")) == (pull is not none)
  expect tab.name_of(css(button)) == (pull.map(way => "Mark, pulls {way.name}") else "Mark")
  pull
}

// The color of the Hook, Drop and Tug buttons, each with what a screen reader calls it.
pub fn move_buttons(tab: BrowserTab) -> List<Text> {
  [3, 4, 5].map(place => {
    button = ".pad button:nth-child({place})"
    is_lit = tab.count(css("{button}.ready")) == 1
    is_red = tab.count(css("{button}.unsafe")) == 1
    color = if is_red { "red" } else if is_lit { "gold" } else { "unlit" }
    "{color}: {tab.name_of(css(button))}"
  })
}

// Makes four rows, hooks the shelf from the fifth, and walks to the cool water.
pub fn finish_first_level(tab: BrowserTab) {
  hold(tab, "right", 2s)
  hold(tab, "left", 1750ms)
  hold(tab, "right", 2250ms)
  hold(tab, "left", 2500ms)
  tab.key_down("up")
  hold(tab, "right", 5s)
  tab.key_up("up")
}

pub fn choose_level(tab: BrowserTab, name: Str) {
  tab.click("Levels")
  tab.click(css(".levels b", text: name))
}

// Opens the list, flips its "Tight ball" switch, and closes it again.
pub fn flip_tight_ball(tab: BrowserTab) {
  tab.click("Levels")
  tab.click("Tight ball")
  tab.click("Close")
}

// A small window is quicker to paint. Each frame is a beat. The keys move just after a frame, so
// one that's still down two frames later is a hold, and the crab doesn't miss a beat.
pub fn go_beat_by_beat(tab: BrowserTab) {
  tab.resize(320, 240)
  tab.set_frame_rate(12)
  wait(1003ms)
}

// How long some beats take, after those that have gone. A tab waits in whole milliseconds, so
// rounding each wait by itself would let the keys drift from the beats.
pub fn time_for(beats: Int, gone: Int) -> Duration {
  Duration.from_ms(1000 * (gone + beats) / 12 - 1000 * gone / 12)
}

table key_for(command: Command) -> Str? {
  :rest          => none
  :walk(:left)   => "left"
  :walk(:right)  => "right"
  :launch(:hook) => "up"
  :launch(:drop) => "down"
  :launch(:tug)  => "space"
  :mark          => "e"
}

// A command that's kept up for some beats, and the game that the rules say it leads to.
data Stroke { command: Command, beats: Int, game: Game }

fn rows_in(game: Game) -> Int {
  List.filled_by(game.reef.ledges.size, ledge => game.crab.yarn.rows_on(ledge)).sum()
}

// A key stays down for as long as it can, but has to be pressed again after each row.
fn strokes(take game: Game) -> List<Stroke> {
  var found = List<Stroke>(), beats = 0
  commands = route.commands(game)
  for i, command in commands {
    rows = rows_in(game)
    game.beat(command)
    beats += 1
    if commands.get(i + 1) == command and rows_in(game) <= rows { continue }
    found.push(Stroke { command, beats, game })
    beats = 0
  }

  found
}

// What `move_buttons` has to find, for each button to agree with its path.
fn buttons_for(game: Game) -> List<Text> {
  [(Move.hook, "Hook"), (Move.drop, "Drop"), (Move.tug, "Tug")].map(((move, name)) => {
    plan = game.plans().first_where(shown => shown.flight.move == move) else return "unlit: {name}"
    match plan.verdict {
      :safe => "gold: {name}, safe"
      :unsafe => "red: {name}, not safe"
      :refused => "unlit: {name}, needs {plan.flight.cost().with_noun("stitch", "stitches")}"
    }
  })
}

// A tab in which these legs of a level have just been played, with each key timed to the beat. The
// gauge and the buttons are checked against the rules after each key.
pub fn played_by_keys(level: Level, legs: [Leg], is_tight: Bool = false) -> BrowserTab {
  tab = open_game()
  if is_tight { flip_tight_ball(tab) }
  choose_level(tab, level.name)
  go_beat_by_beat(tab)
  start = Game(rerouted(level, legs), is_tight: is_tight)
  total = level.yarn_for(is_tight)
  var beats = 0
  for stroke in strokes(start) {
    time = time_for(stroke.beats, beats)
    beats += stroke.beats
    if key_for(stroke.command) is some(key) { hold(tab, key, time) } else { wait(time) }
    yarn = stroke.game.crab.yarn
    expect yarn_sum(tab) == "{yarn.in_reef()} in reef + {yarn.ball} on ball = {total}"
    expect lead(tab) == "Bleach {stroke.game.lead()} behind"
    expect move_buttons(tab) == buttons_for(stroke.game)
    expect spare_markers(tab) == yarn.spare_markers
    expect pull_shown(tab) == stroke.game.crab.next_pull(stroke.game.reef)
  }

  tab
}

// Makes a tab's pixels the sea's units again, and waits two beats for the picture to settle.
pub fn enlarge(tab: BrowserTab) {
  tab.resize(1280, 710)
  wait(167ms)
}

// Resizes a tab that has got to this game, lets its view come to rest, and returns that view.
pub fn view_at_rest(tab: BrowserTab, game: Game, width: Int, height: Int) -> Camera {
  tab.resize(width, height)
  tab.set_frame_rate(4)
  wait(1500ms)
  var scene = Scene(game)
  for _ in 0..3 { scene.advance(game, game.plans(), 1) }
  above = tab.bounding_boxes(css(".gauge, .toolbar")).map(box => box.y + box.height).sorted()[1]
  bars = Margins { above, below: F64(height) - tab.bounding_box(css("footer p")).y }
  Camera(Point(F64(width), F64(height)), bars, game.level.top(), scene.aim(), game.level.cool_water)
}
