import ./rules/crab { Crab }
import ./rules/game { Game }
import ./rules/ledge { Ledge, Pattern }
import ./rules/level { Level }
import ./rules/levels
import ./rules/route

test "the tiles follow the strand out along one row, and back along the next" {
  ground = Reef([Ledge { left: Point(0, 0), span: 10, ground: :fabric(:hump, :right) }], 99)
  var crab = Crab(99)
  for _ in 0..12 { crab.walk(ground, :right) }
  for _ in 0..15 { crab.walk(ground, :left) }
  crab.walk(ground, :right)
  laid = tiles(ground, crab.yarn)
  expect laid.map(tile => tile.row()) == List.filled(12, 1) + List.filled(15, 2) + [3]
  across = laid.map(tile => tile.center().x)
  expect across[..12].is_sorted() and across[12..27].reversed().is_sorted()
  expect across[27] < 16.0
}

test "each finished row's tiles reach up to the fold that was hinted at" {
  ledge = Ledge { left: Point(0, 0), span: 10, ground: :fabric(each(Pattern.all), :right) }
  ground = Reef([ledge], 240)
  var crab = Crab(240)
  for rows in 1..=8 {
    ghost = ground.shape(crab.hint(ground) else panic("there's no hint on fabric"))
    for _ in 0..ghost.segments() {
      crab.walk(ground, if rows % 2 == 1 { :right } else { :left })
    }

    corners = if rows % 2 == 1 { ghost.points } else { ghost.points.reversed() }
    laid = tiles(ground, crab.yarn).filter(tile => tile.row() == rows)
    expect laid.size == ghost.segments()

    // A thin tile is widened to 9, which can lift its top by half of that.
    for i, tile in laid { expect tile.first.head.distance_to(corners[i]) < 4.51 }
  }
}

// The widest gap that's left when each tile and thread is followed in turn, up to the crab.
fn widest_gap(game: Game) -> F64 {
  laid = tiles(game.reef, game.crab.yarn)
  loose = threads(laid)
  var reached = game.level.ledges[0].left, widest = 0.0
  for i, tile in laid {
    widest = max(widest, reached.distance_to(tile.first.head))
    onward = loose.first_where(thread => thread.along == i + 1 and thread.from == tile.second.head)
    reached = onward?.to else tile.second.head
  }

  max(widest, reached.distance_to(game.position()))
}

test "the strand is unbroken up to the crab, whichever flight of a route the ball is too short for" {
  set_time_limit(120s)
  level = levels.all[each(0..levels.all.size)]
  var game = Game(level)
  commands = route.commands(game)
  for i, command in commands {
    game.beat(command)
    expect widest_gap(game) < 20.0
    if game.crab.flight is none { continue }
    var short = Game(Level { ..level, yarn: game.crab.yarn.in_reef() })
    for earlier in commands[..=i] { short.beat(earlier) }
    loop {
      expect widest_gap(short) < 20.0
      if short.crab.flight is none or short.outcome is not none { break }
      short.beat(:rest)
    }
  }
}
