// The game that's being played, and the clock and controls that drive it.
import ./controls { Controls }
import ./rules/flight { Move }
import ./rules/game { Command, Game, beats_per_second }
import ./rules/levels
import ./scene { Scene }

const beat_seconds = 1.0 / F64(beats_per_second)

// A hidden tab gets no frames, so a longer gap than this is cut short.
const longest_frame_seconds = 0.25

pub var game = Game(levels.all[0])
pub var scene = Scene(@game)
var controls = Controls()
var unspent_seconds = 0.0

// The flights that the crab could take from where it stands.
pub live plans = Move.all.filter_map(move => @game.crab.plan(@game.reef, move))

pub fn press(source: Str, command: Command) { @controls.press(source, command) }
pub fn release(source: Str) { @controls.release(source) }

task keep_time {
  var last_frame = await Window.next_frame()
  loop {
    now = await Window.next_frame()
    advance(min((now - last_frame) / 1000.0, longest_frame_seconds))
    last_frame = now
  }
}

// A key that's let go in another window is never reported.
task notice_leaving {
  loop {
    await Window.wait_for(["blur"])
    @controls = Controls()
  }
}

fn advance(seconds: F64) {
  @scene.advance(@game, seconds)
  @unspent_seconds += seconds
  while @unspent_seconds >= beat_seconds {
    @unspent_seconds -= beat_seconds
    beat()
  }
}

fn beat() {
  possible = @plans.map(plan => plan.move)
  @game.beat(@controls.next(possible))
  @scene.follow(@game, @unspent_seconds)
}
