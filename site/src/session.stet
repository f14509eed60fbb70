// The game that's being played, and the clock and controls that drive it.
import browser
import storage
import ./controls { Controls }
import ./events
import ./progress { Progress, earned_by }
import ./rules/game { Command, Game, Outcome, beats_per_second }
import ./rules/levels
import ./rules/route
import ./scene { Scene }
import ./sound

const beat_seconds = 1.0 / F64(beats_per_second)

// A hidden tab gets no frames, so a longer gap than this is cut short.
const longest_frame_seconds = 0.25

// The title screen shows this level, from a point where its first fold is well under way.
const title_level = 2
const title_beats = 150

// Unless the mode is `playing`, the crab follows the level's route by itself.
pub type Mode = title | watching | playing

// The game is paused while one of these is open.
pub type Menu = levels | help

pub var mode = Mode.title
pub var level_index = 0
pub var menu: Menu? = none

// Whether the next try will have a tight ball. The one that's under way keeps its own.
pub var wants_tight_ball = false

var script = route.commands(Game(levels.all[title_level]))
pub var game = title_game(@script)
pub var scene = Scene(@game)
var controls = Controls()
var unspent_seconds = 0.0

// The outcome that's on show, which comes a moment after the game's own.
pub var ending: Outcome? = none

live saved = storage.slot("progress", Progress {}, from_text: progress.from_saved)
pub live progress = @saved.value

pub live is_steering = @mode == :playing and @ending is none

// Where each move would lead from where the crab stands, even one that it can't pay for.
pub live plans = @game.plans()

// The way that a marker would pull, unless it would be refused.
pub live pull = if @game.outcome is none { @game.crab.next_pull(@game.reef) } else { none }

fn title_game(commands: [Command]) -> Game {
  var shown = Game(levels.all[title_level])
  for command in commands[..title_beats] { shown.beat(command) }
  shown
}

pub fn play(index: Int) {
  @mode = :playing
  @level_index = index
  @game = Game(levels.all[index], is_tight: @wants_tight_ball)
  @scene = Scene(@game)
  @controls = Controls()
  @ending = none
  @menu = none

  // Otherwise Space would press whichever button was last clicked.
  Window.focus("sea")
}

pub fn restart() { play(@level_index) }

pub fn watch() {
  restart()
  @mode = :watching
  @script = route.commands(@game)
}

pub fn open(chosen: Menu) {
  @menu = chosen
  @controls = Controls()
}

pub fn close_menu() { @menu = none }

pub fn set_tight_ball(is_wanted: Bool) { @wants_tight_ball = is_wanted }

// A press is timed from when it's heard. On a busy page its own time may be long past, while its
// release is still waiting to be heard.
pub fn press(source: Str, command: Command) {
  @controls.press(source, command, window.performance.now())
}

pub fn release(source: Str) { @controls.release(source) }

task keep_time {
  run while @menu is none

  var last_frame = await Window.next_frame()
  loop {
    now = await Window.next_frame()
    advance(min((now - last_frame) / 1000.0, longest_frame_seconds), now)
    last_frame = now
  }
}

// The wait lets the player see what happened, and keeps a late tug from pressing the card's button.
task show_ending {
  run while @game.outcome is not none and @menu is none

  await sleep(800ms)
  match @mode {
    :playing => @ending = @game.outcome
    :watching => restart()
    :title => {
      @game = title_game(@script)
      @scene = Scene(@game)
    }
  }
}

// A key that's let go in another window is never reported.
task notice_leaving {
  loop {
    await Window.wait_for(["blur"])
    @controls = Controls()
  }
}

fn advance(seconds: F64, now: F64) {
  @scene.advance(@game, @plans, seconds)
  @unspent_seconds += seconds
  while @unspent_seconds >= beat_seconds {
    @unspent_seconds -= beat_seconds
    beat(now)
  }
}

fn beat(now: F64) {
  before = copy @game
  command = next_command(now)
  @game.beat(command)
  happened = events.between(before, @game)
  @scene.follow(@game, happened, @unspent_seconds)

  // The crab stops when it finishes a row, so that pacing doesn't carry it on into an urchin.
  if happened.any(event => event is :buckled(_)) { @controls.let_go(command) }
  if @mode == :title { return }
  for event in happened { sound.play(event) }
  if @mode == :playing and happened.has(:ended(:cooled)) { record_finish() }
}

fn next_command(now: F64) -> Command {
  if @mode != :playing { return @script.get(@game.beats) else :rest }
  paid_for = @plans.filter(plan => plan.verdict != :refused)
  var allowed = paid_for.map(plan => Command.launch(plan.flight.move))
  if @pull is not none { allowed.push(:mark) }
  @controls.next(allowed, now)
}

fn record_finish() {
  name = @game.level.name
  latest = earned_by(@game) else panic("the try hasn't finished")
  @saved.change(it => it.record(name, latest))
}
