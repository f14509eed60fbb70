import ../helpers/tries { from_first_pin }
import ./game { Game }
import ./level { Leg }
import ./reef { Fold, Reef }
import ./route
import ./yarn { row_size }

// Whether the ends of one segment are on opposite sides of the line through another.
fn straddles(segment: [Point], line: [Point]) -> Bool {
  across = (line[1] - line[0]).upright()
  (segment[0] - line[0]).dot(across) * (segment[1] - line[0]).dot(across) < 0.0
}

fn crosses_itself(points: [Point]) -> Bool {
  for later in 2..points.size - 1 {
    for earlier in 0..later - 1 {
      (one, other) = (points[earlier..earlier + 2], points[later..later + 2])
      if straddles(one, other) and straddles(other, one) { return true }
    }
  }

  false
}

expect crosses_itself([Point(0, 0), Point(9, 9), Point(0, 9), Point(9, 0)])

test "every fold that a level allows is pinned, is as long as its stitches, and never crosses itself" {
  level = all[each(0..all.size)]
  folds = Reef(level.ledges, level.yarn)
  for i, ledge in level.ledges {
    var rows = 0, spent = 0
    while ledge.ground != :rock and spent <= level.yarn {
      rows += 1
      spent += row_size(ledge.span, rows)
      for lean in -3..=3 {
        shape = folds.shape(Fold { ledge: i, rows, lean })
        expect shape == ledge.fold(rows, lean: lean)
        expect shape.points.first() == ledge.left and shape.points.last() == ledge.right()
        expect (shape.length() - F64(row_size(ledge.span, rows)) * 16.0).abs() < 0.01
        expect not crosses_itself(shape.points)
      }
    }
  }
}

test "no level can be finished just by walking ahead" {
  var game = Game(all[each(0..all.size)])
  while game.outcome is none { game.beat(:walk(:right)) }
  expect game.outcome != :cooled
}

// This is proved too, but a test says which level has broken, and can be run as JavaScript.
test "each level's route gets the pearl and the cool water" {
  game = route.played(all[each(0..all.size)], is_tight: each(false, true))
  expect game.outcome == :cooled and game.has_pearl
}

test "all along each route, the crab stands on the fold that its ledge has" {
  var game = Game(all[each(0..all.size)])
  for command in route.commands(game) {
    game.beat(command)
    if game.crab.flight is not none { continue }
    ledge = game.crab.spot.ledge
    ground = game.reef.shape(Fold(game.crab.yarn, ledge))
    expect ground.nearest_to(game.position()).distance_to(game.position()) < 0.01
  }
}

test "Lean-To's route walks in the leaning shade, and comes within four seconds of the bleach" {
  var game = Game(lean_to()), shaded_steps = 0, close_calls = 0
  beam = game.level.sunbeams[0]
  for command in route.commands(game) {
    game.beat(command)
    if game.crab.spot.ledge != 2 or game.sun_heat() is not none { continue }
    if beam.left <= game.position().x <= beam.right { shaded_steps += 1 }
    var resting = copy game
    for _ in 0..48 { resting.beat(:rest) }
    if resting.outcome == :bleached and game.is_close_call() { close_calls += 1 }
  }

  // Unmarked, seven rows shade only seven of those steps.
  expect shaded_steps == 13 and close_calls > 0
}

test "an eighth row gets a slow crab through Lean-To, even with only two markers" {
  legs: List<Leg> = [
    :right(9), :mark, :right(5), :left(1), :mark, :left(16), :pace(6), :wait(240), :right(38),
    :make(:drop), :right(20),
  ]
  expect from_first_pin(lean_to(), legs).outcome == :cooled
}

test "Zigzag's route leans one ledge right, and then another left with the same three markers" {
  var game = Game(zigzag()), seen = List<(Int, Int, Int)>()
  for command in route.commands(game) {
    yarn = game.crab.yarn
    if command is :launch(_) {
      seen.push((yarn.lean_of(1), yarn.lean_of(2), yarn.spare_markers))
    }

    game.beat(command)
  }

  expect seen == [(3, 0, 0), (0, -3, 0)]
}
