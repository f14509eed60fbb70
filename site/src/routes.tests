// The routes are proved on the rules alone. These play them as a person would, so that a level
// can't be made unfinishable by the keys, the session's clock or the browser's arithmetic.
import test_tabs { BrowserTab, css, wait }
import ./playing { choose_level, hold, lead, open_game, yarn_sum }
import ./rules/game { Command, Game }
import ./rules/levels
import ./rules/route

with test_tabs

table key_for(command: Command) -> Str? {
  :rest          => none
  :walk(:left)   => "left"
  :walk(:right)  => "right"
  :launch(:hook) => "up"
  :launch(:drop) => "down"
  :launch(:tug)  => "space"
}

// A command that's kept up for some beats, and the game that the rules say it leads to.
data Stroke { command: Command, beats: Int, game: Game }

fn rows_in(game: Game) -> Int {
  List.filled_by(game.reef.ledges.size, ledge => game.crab.yarn.rows_on(ledge)).sum()
}

// A key stays down for as long as it can, but has to be pressed again after each row.
fn strokes(take game: Game) -> List<Stroke> {
  var found = List<Stroke>(), beats = 0
  commands = route.commands(game)
  for i, command in commands {
    rows = rows_in(game)
    game.beat(command)
    beats += 1
    if commands.get(i + 1) == command and rows_in(game) <= rows { continue }
    found.push(Stroke { command, beats, game })
    beats = 0
  }

  found
}

test "each level can be finished through the keys, with its pearl" {
  set_time_limit(300s)
  level = levels.all[each(0..levels.all.size)]
  tab = open_game()
  choose_level(tab, level.name)

  // A small window is quicker to paint. Each frame is a beat, and the keys move between frames.
  tab.resize(320, 240)
  tab.set_frame_rate(12)
  wait(1040ms)
  var beats = 0
  for stroke in strokes(Game(level)) {
    time = 1s * (beats + stroke.beats) / 12 - 1s * beats / 12
    beats += stroke.beats
    if key_for(stroke.command) is some(key) { hold(tab, key, time) } else { wait(time) }
    yarn = stroke.game.crab.yarn
    expect yarn_sum(tab) == "{yarn.in_reef()} in reef + {yarn.ball} on ball = {level.yarn}"
    expect lead(tab) == "Bleach {stroke.game.lead()} behind"
  }

  wait(1s)
  expect tab.is_visible("Cool water!") and tab.has_text(css(".ending"), "with the pearl")
  tab.press("l")
  expect tab.texts(css(".levels .finished.pearl b")) == [level.name]
}
