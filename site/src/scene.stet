// What moves smoothly between the game's beats. Nothing here has any effect on the rules.
import math { pi, tau }
import ./events { Event }
import ./mosaic { Tile }
import ./rules/game { Game, Plan, beats_per_second }
import ./rules/level { Level }
import ./rules/point { Point }
import ./rules/reef { Fold }
import ./scatter { heading, scatter }
import ./view/aim { Aim }
import ./view/bars { Margins }
import ./view/camera { Camera }
import ./view/outline { Pose }

pub const spark_seconds = 1.1

// A loose fleck, in the color of a row. It flies off, or with no velocity it's drawn to the crab.
pub data Spark { start: Point, velocity: Point?, row: Int, born: F64 }

pub type Scene {
  pub readonly seconds: F64 = 0.0,
  // The angle of the ground under the crab.
  pub readonly tilt: F64 = 0.0,
  pub readonly aim: Aim,
  pub readonly tiles: List<Tile>,
  pub readonly sparks: List<Spark> = [],
  // The latest fold to form and the latest ledge to snap straight, each with its time.
  buckled: (Fold, F64)? = none,
  snapped: (Int, F64)? = none,
  from: Point,
  to: Point,
  last_beat: F64 = 0.0,
}

pub fn Scene.new(game: Game) -> Scene {
  at = game.position()
  Scene { aim: Aim(game), from: at, to: at, tiles: mosaic.tiles(game.reef, game.crab.yarn) }
}

// Where the crab is drawn, on its way to where the last beat put it.
pub fn Scene.crab(self) -> Point { @from.toward(@to, @beat_share()) }

fn Scene.pose(self) -> Pose { Pose { feet: @crab(), tilt: @tilt, is_moving: @is_moving() } }

pub fn Scene.camera(self, level: Level, window: Point, bars: Margins) -> Camera {
  Camera(window, bars, level.top(), level.cool_water, @pose(), @aim)
}

// How much of the time between two beats has gone by.
pub fn Scene.beat_share(self) -> F64 { min(1.0, (@seconds - @last_beat) * F64(beats_per_second)) }

pub fn Scene.is_moving(self) -> Bool { @from != @to }

// How much of its height a fold's row has. A new one springs up, overshoots and settles.
pub fn Scene.spring(self, fold: Fold?) -> F64 {
  (latest, time) = @buckled else return 1.0
  if fold == latest { 1.0 - wobble(@seconds - time, 15) } else { 1.0 }
}

// How far the middle of a ledge's cord is from straight, as it twangs after a tug.
pub fn Scene.twang(self, ledge: Int) -> F64 {
  (latest, time) = @snapped else return 0.0
  if ledge == latest { 44.0 * wobble(@seconds - time, 34) } else { 0.0 }
}

fn wobble(age: F64, speed: F64) -> F64 { (-6.5 * age).exp() * (speed * age).cos() }

// Takes in a beat that was due `late` seconds ago.
pub fn Scene.follow(edit self, game: Game, happened: [Event], late: F64) {
  for event in happened { @flourish(game, event) }
  @from = @to
  @to = game.position()
  @last_beat = @seconds - late
  if @is_moving() or not happened.is_empty() { @tiles = mosaic.tiles(game.reef, game.crab.yarn) }
}

fn Scene.flourish(edit self, game: Game, event: Event) {
  match event {
    :buckled(fold) => @buckled = (fold, @seconds)
    :ripped(ledge) => @unravel(ledge, game.crab.yarn.rows_on(ledge))
    :took_pearl => @burst(game.level.pearl, 18)
    :ended(:cooled) => @burst(game.level.cool_water, 90)
    :ended(:stung) => @burst(game.position(), 12)
    else => {}
  }
}

fn Scene.unravel(edit self, ledge: Int, rows_left: Int) {
  @snapped = (ledge, @seconds)
  for tile in @tiles {
    if tile.fold?.ledge != ledge or tile.row() <= rows_left { continue }
    @sparks.push(Spark { start: tile.center(), velocity: none, row: tile.row(), born: @seconds })
  }
}

fn Scene.burst(edit self, start: Point, count: Int) {
  for i in 0..count {
    velocity = heading(F64(i) / F64(count)) * (50.0 + 3.0 * F64(count) * scatter(F64(i)))
    @sparks.push(Spark { start, velocity, row: i, born: @seconds })
  }
}

pub fn Scene.advance(edit self, game: Game, plans: [Plan], seconds: F64) {
  @seconds += seconds
  oldest = @seconds - spark_seconds
  @sparks.retain(spark => spark.born > oldest)
  turn = (slope(game) - @tilt + pi).floor_mod(tau) - pi
  @tilt += if game.crab.flight?.move == :tug and game.outcome is none {
    F64(game.crab.facing.step) * 11.0 * seconds
  } else {
    turn * min(1.0, 14.0 * seconds)
  }

  @aim.follow(@pose(), game, plans, @seconds, seconds)
}

fn slope(game: Game) -> F64 {
  if game.crab.flight is not none { return 0.0 }
  up = game.reef.up(game.crab.yarn, game.crab.spot)
  up.x.atan2(-up.y)
}
