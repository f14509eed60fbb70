// Playing the page by its keys.
import test_tabs { BrowserTab, wait }
import ../rules/flight { Move }
import ../rules/game { Command, Game }
import ../rules/level { Leg, Level }
import ../rules/route
import ./tabs {
  choose_level, flip_tight_ball, lead, move_buttons, open_game, pull_shown, spare_markers, yarn_sum,
}
import ./tries { rerouted }

pub fn hold(tab: BrowserTab, key: Str, time: Duration) {
  tab.key_down(key)
  wait(time)
  tab.key_up(key)
}

// From the start of Casting On, this ends at the left pin.
pub fn make_four_rows(tab: BrowserTab) {
  hold(tab, "right", 2s)
  hold(tab, "left", 1750ms)
  hold(tab, "right", 2250ms)
  hold(tab, "left", 2500ms)
}

// Makes four rows, hooks the shelf from the fifth, and walks to the cool water.
pub fn finish_first_level(tab: BrowserTab) {
  make_four_rows(tab)
  tab.key_down("up")
  hold(tab, "right", 5s)
  tab.key_up("up")
}

// A small window is quicker to paint. Each frame is a beat. The keys move just after a frame, so
// one that's still down two frames later is a hold, and the crab doesn't miss a beat.
pub fn go_beat_by_beat(tab: BrowserTab) {
  tab.resize(320, 240)
  tab.set_frame_rate(12)
  wait(1003ms)
}

// How long some beats take, after those that have gone. A tab waits in whole milliseconds, so
// rounding each wait by itself would let the keys drift from the beats.
fn time_for(beats: Int, gone: Int) -> Duration {
  Duration.from_ms(1000 * (gone + beats) / 12 - 1000 * gone / 12)
}

table key_for(command: Command) -> Str? {
  :rest          => none
  :walk(:left)   => "left"
  :walk(:right)  => "right"
  :launch(:hook) => "up"
  :launch(:drop) => "down"
  :launch(:tug)  => "space"
  :mark          => "e"
}

// A command that's kept up for some beats, and the game that the rules say it leads to.
data Stroke { command: Command, beats: Int, game: Game }

fn rows_in(game: Game) -> Int {
  List.filled_by(game.reef.ledges.size, ledge => game.crab.yarn.rows_on(ledge)).sum()
}

// A key stays down for as long as it can, but has to be pressed again after each row.
fn strokes(take game: Game) -> List<Stroke> {
  var found = List<Stroke>(), beats = 0
  commands = route.commands(game)
  for i, command in commands {
    rows = rows_in(game)
    game.beat(command)
    beats += 1
    if commands.get(i + 1) == command and rows_in(game) <= rows { continue }
    found.push(Stroke { command, beats, game })
    beats = 0
  }

  found
}

// What `move_buttons` has to find, for each button to agree with its path.
fn buttons_for(game: Game) -> List<Text> {
  [(Move.hook, "Hook"), (Move.drop, "Drop"), (Move.tug, "Tug")].map(((move, name)) => {
    plan = game.plans().first_where(shown => shown.flight.move == move) else return "unlit: {name}"
    match plan.verdict {
      :safe => "gold: {name}, safe"
      :unsafe => "red: {name}, not safe"
      :refused => "unlit: {name}, needs {plan.flight.cost().with_noun("stitch", "stitches")}"
    }
  })
}

// A tab in which these legs of a level have just been played, with each key timed to the beat. The
// gauge and the buttons are checked against the rules after each key.
pub fn played_by_keys(level: Level, legs: [Leg], is_tight: Bool = false) -> BrowserTab {
  tab = open_game()
  if is_tight { flip_tight_ball(tab) }
  choose_level(tab, level.name)
  go_beat_by_beat(tab)
  start = Game(rerouted(level, legs), is_tight: is_tight)
  total = level.yarn_for(is_tight)
  var beats = 0
  for stroke in strokes(start) {
    time = time_for(stroke.beats, beats)
    beats += stroke.beats
    if key_for(stroke.command) is some(key) { hold(tab, key, time) } else { wait(time) }
    yarn = stroke.game.crab.yarn
    expect yarn_sum(tab) == "{yarn.in_reef()} in reef + {yarn.ball} on ball = {total}"
    expect lead(tab) == "Bleach {stroke.game.lead()} behind"
    expect move_buttons(tab) == buttons_for(stroke.game)
    expect spare_markers(tab) == yarn.spare_markers
    expect pull_shown(tab) == stroke.game.crab.next_pull(stroke.game.reef)
  }

  tab
}

// Holds each key in turn for so many beats, in a tab that goes beat by beat.
pub fn hold_for_beats(tab: BrowserTab, strokes: [(Str, Int)]) {
  var gone = 0
  for (key, beats) in strokes {
    hold(tab, key, time_for(beats, gone))
    gone += beats
  }
}
