import ./rules/level { Level }
import ./rules/levels
import ./rules/route

fn settled(game: Game) -> Scene {
  var scene = Scene(game)
  for _ in 0..50 { scene.advance(game, game.plans(), 0.1) }
  scene
}

test "the camera opens on the cool water, and then finds the crab" {
  game = Game(levels.all[0])
  expect Scene(game).focus == Point(920, 334)
  expect settled(game).focus.distance_to(Point(320, 560)) < 1.0
}

test "the camera looks halfway along a fling that's being aimed" {
  // Three rows fling the crab from the pin at 480 to the stitch at 816.
  game = route.played(Level { ..levels.all[3], route: [:right(4), :pace(3)] })
  expect settled(game).focus.distance_to(Point(648, 480)) < 1.0
}

test "the scene's tiles keep up with the strand, through rows, unpicking and tugs" {
  var game = Game(levels.all[5])
  var scene = Scene(game)
  for command in route.commands(game) {
    before = copy game
    game.beat(command)
    scene.follow(game, events.between(before, game), 0)
    expect scene.tiles == mosaic.tiles(game.reef, game.crab.yarn)
  }
}
