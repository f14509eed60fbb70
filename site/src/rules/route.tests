import ../helpers/tries { rerouted }
import ./levels { casting_on }

test "a route that begins with a wait can be followed by the game's clock, as Show me does" {
  var game = Game(rerouted(casting_on(), [Leg.wait(6)] + casting_on().route))
  script = commands(game)
  for _ in script { game.beat(script.get(game.beats) else :rest) }
  expect game.outcome == :cooled
}
