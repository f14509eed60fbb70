import ./rules/levels
import ./rules/route

test "the way through Frogging is four rows, a rip, the pearl and a landing" {
  var game = Game(levels.frogging()), seen = List<Event>()
  for command in route.commands(game) {
    before = copy game
    game.beat(command)
    seen.append(between(before, game).filter(event => event is not :stitched(_) | :stepped))
  }

  expect seen[..4] == [1, 2, 3, 4].map(rows => Event.buckled(Fold { ledge: 1, rows, lean: 0 }))
  expect seen[4..] == [Event.ripped(1), :took_pearl, :landed, :ended(:cooled)]
}
