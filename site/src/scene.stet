// What moves smoothly between the game's beats. Nothing here has any effect on the rules.
import math { pi, tau }
import ./mosaic { Tile }
import ./rules/game { Game, beats_per_second }
import ./rules/point { Point }

pub type Scene {
  pub readonly seconds: F64 = 0.0,
  // The angle of the ground under the crab.
  pub readonly tilt: F64 = 0.0,
  // What the camera follows.
  pub readonly focus: Point,
  pub readonly tiles: List<Tile>,
  from: Point,
  to: Point,
  last_beat: F64 = 0.0,
}

pub fn Scene.new(game: Game) -> Scene {
  at = game.position()
  Scene { focus: at, from: at, to: at, tiles: mosaic.tiles(game.reef, game.crab.yarn) }
}

// Where the crab is drawn, on its way to where the last beat put it.
pub fn Scene.crab(self) -> Point { @from.toward(@to, @beat_share()) }

// How much of the time between two beats has gone by.
pub fn Scene.beat_share(self) -> F64 { min(1.0, (@seconds - @last_beat) * F64(beats_per_second)) }

pub fn Scene.is_moving(self) -> Bool { @from != @to }

// Takes in a beat that was due `late` seconds ago.
pub fn Scene.follow(edit self, game: Game, late: F64) {
  @from = @to
  @to = game.position()
  @last_beat = @seconds - late
  if @is_moving() { @tiles = mosaic.tiles(game.reef, game.crab.yarn) }
}

pub fn Scene.advance(edit self, game: Game, seconds: F64) {
  @seconds += seconds
  turn = (slope(game) - @tilt + pi).floor_mod(tau) - pi
  @tilt += if game.crab.flight?.move == :tug {
    F64(game.crab.facing.step) * 11.0 * seconds
  } else {
    turn * min(1.0, 14.0 * seconds)
  }

  @focus = @focus.toward(@crab(), min(1.0, 4.0 * seconds))
}

fn slope(game: Game) -> F64 {
  if game.crab.flight is not none { return 0.0 }
  up = game.reef.up(game.crab.yarn, game.crab.spot)
  up.x.atan2(-up.y)
}
