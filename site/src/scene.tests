import ./rules/levels
import ./rules/route

test "the scene's tiles keep up with the strand, through rows, unpicking and tugs" {
  var game = Game(levels.pincushion())
  var scene = Scene(game)
  for command in route.commands(game) {
    before = copy game
    game.beat(command)
    scene.follow(game, events.between(before, game), 0)
    expect scene.tiles == mosaic.tiles(game.reef, game.crab.yarn)
  }
}
