import ../helpers/tries { from_first_pin, is_refused, played, rerouted }
import ./flight { Move }
import ./game { Command, Game, Verdict }
import ./level { Leg }
import ./reef { Fold, Reef }
import ./route
import ./yarn { row_size }

// Whether the ends of one segment are on opposite sides of the line through another.
fn straddles(segment: [Point], line: [Point]) -> Bool {
  across = (line[1] - line[0]).upright()
  (segment[0] - line[0]).dot(across) * (segment[1] - line[0]).dot(across) < 0.0
}

fn crosses_itself(points: [Point]) -> Bool {
  for later in 2..points.size - 1 {
    for earlier in 0..later - 1 {
      (one, other) = (points[earlier..earlier + 2], points[later..later + 2])
      if straddles(one, other) and straddles(other, one) { return true }
    }
  }

  false
}

expect crosses_itself([Point(0, 0), Point(9, 9), Point(0, 9), Point(9, 0)])

test "every fold that a level allows is pinned, is as long as its stitches, and never crosses itself" {
  level = all[each(0..all.size)]
  folds = Reef(level.ledges, level.yarn)
  for i, ledge in level.ledges {
    var rows = 0, spent = 0
    while ledge.ground != :rock and spent <= level.yarn {
      rows += 1
      spent += row_size(ledge.span, rows)
      for lean in -3..=3 {
        shape = folds.shape(Fold { ledge: i, rows, lean })
        expect shape == ledge.fold(rows, lean: lean)
        expect shape.points.first() == ledge.left and shape.points.last() == ledge.right()
        expect (shape.length() - F64(row_size(ledge.span, rows)) * 16.0).abs() < 0.01
        expect not crosses_itself(shape.points)
      }
    }
  }
}

test "no level can be finished just by walking ahead" {
  var game = Game(all[each(0..all.size)])
  while game.outcome is none { game.beat(:walk(:right)) }
  expect game.outcome != :cooled
}

// Makes each move, and then stands still for a second, which is 12 beats.
fn expect_true_plans(game: Game, in_flight: Command = :rest) {
  for plan in game.plans() {
    expect (plan.verdict == :refused) == is_refused(game, :launch(plan.flight.move))
    if plan.verdict == :refused { continue }
    var trial = copy game
    trial.beat(:launch(plan.flight.move))
    while trial.crab.flight is not none and trial.outcome is none { trial.beat(in_flight) }
    if trial.outcome is none { expect plan.flight.path.last() == trial.position() }
    for _ in 0..12 { trial.beat(:rest) }
    expect (plan.verdict == :safe) == (trial.outcome is none or trial.outcome == :cooled)
  }
}

test "after any play, a move lands where its plan said" (
  level: u8,
  start: u8,
  bursts: List<(Command, u8)>,
) {
  var game = Game(all[Int(level) % all.size])
  way_through = route.commands(game)
  for command in way_through[..way_through.size * Int(start) / 256] { game.beat(command) }
  for (command, times) in bursts {
    for _ in 0..times % 64 { game.beat(command) }
    expect_true_plans(game, in_flight: command)
  }
}

test "at every beat of each route, every move does what its plan said" {
  set_time_limit(120s)
  var game = Game(all[each(0..all.size)])
  for command in route.commands(game) {
    game.beat(command)
    expect_true_plans(game)
  }
}

// This is proved too, but a test says which level has broken, and can be run as JavaScript.
test "each level's route gets the pearl and the cool water" {
  game = route.played(all[each(0..all.size)], is_tight: each(false, true))
  expect game.outcome == :cooled and game.has_pearl
}

test "all along each route, the crab stands on the fold that its ledge has" {
  var game = Game(all[each(0..all.size)])
  for command in route.commands(game) {
    game.beat(command)
    if game.crab.flight is not none { continue }
    ledge = game.crab.spot.ledge
    ground = game.reef.shape(Fold(game.crab.yarn, ledge))
    expect ground.nearest_to(game.position()).distance_to(game.position()) < 0.01
  }
}

// The ledge that a drop would land on, after these legs of a level.
fn dropped_to(level: Level, legs: [Leg]) -> Int? {
  game = played(level, legs)
  game.crab.plan(game.reef, :drop)?.landing?.ledge
}

test "a drop lands on a ledge that's less than a pixel below" {
  // Eleven rows of stairs reach through the curl's cord, which is 220 above the next rock down.
  expect dropped_to(binding_off(), [:right(2), :pace(11), :left(39)]) == 5
  expect dropped_to(pincushion(), [:right(2), :pace(8), :right(3)]) == 0
}

test "a drop lands on the nearer of two ledges that are within a stitch of each other" {
  // The hump grows through a rock. The crab hangs 8 above that, and the hump goes on just below.
  to_the_hump: List<Leg> = [:right(2), :pace(5), :left(12), :right(1), :make(:tug), :left(2)]
  expect dropped_to(binding_off(), to_the_hump + [Leg.pace(12), :right(22)]) == 4
}

test "a route that begins with a wait can be followed by the game's clock, as Show me does" {
  var game = Game(rerouted(casting_on(), [Leg.wait(6)] + casting_on().route))
  script = route.commands(game)
  for _ in script { game.beat(script.get(game.beats) else :rest) }
  expect game.outcome == :cooled
}

test "one stitch doesn't buy a drop of twelve, or a hook of two" {
  high_up = from_first_pin(parasol(), [:pace(10), :right(26)])
  expect high_up.crab.yarn.ball == 1 and is_refused(high_up, :launch(:drop))
  under_the_shelf = from_first_pin(casting_on(), [:pace(6), :right(30)])
  expect under_the_shelf.crab.yarn.ball == 1 and is_refused(under_the_shelf, :launch(:hook))
}

test "six stitches pay for a drop of six, and five don't" {
  (steps, ball) = each((57, 6), (58, 5))
  game = from_first_pin(over_the_top(), [:pace(10), :right(steps)])
  expect game.crab.yarn.ball == ball and is_refused(game, :launch(:drop)) == (ball == 5)
}

test "a tug is paid for by the ball and what it rips out, together" {
  // The row has 14 stitches, and the fling from its end takes 27.
  (steps, ball) = each((48, 13), (49, 10))
  game = from_first_pin(parasol(), [:pace(9), :left(steps), :make(:drop), :right(60)])
  expect game.crab.yarn.ball == ball and is_refused(game, :launch(:tug)) == (ball == 10)
}

fn verdict_of(game: Game, move: Move) -> Verdict? {
  game.plans().first_where(plan => plan.flight.move == move)?.verdict
}

test "a tug that lands a beat ahead of the bleach isn't safe, and can still be made" {
  legs: List<Leg> = [:pace(2), :right(20)]
  var flung = from_first_pin(buying_time(), legs + [Leg.make(:tug)])
  expect flung.crab.spot.ledge == 2 and flung.outcome is none
  flung.beat(:rest)
  expect flung.outcome == :bleached
  expect verdict_of(from_first_pin(buying_time(), legs), :tug) == :unsafe
}

test "a tug that lands short of the sun is safe" {
  expect verdict_of(from_first_pin(buying_time(), [:pace(1)]), :tug) == :safe
  flung = from_first_pin(buying_time(), [:pace(1), :make(:tug), :wait(12)])
  expect (flung.crab.yarn.in_reef(), flung.crab.yarn.ball) == (28, 372) and flung.outcome is none
}

test "a drop that would strand the crab isn't safe" {
  expect verdict_of(from_first_pin(over_the_top(), [:pace(10), :right(57)]), :drop) == :unsafe
}

test "a move is safe if the crab lasts to the 13th beat after landing, and not if only to the 12th" {
  (pause, beats_left, verdict) = each((452, 13, Verdict.safe), (453, 12, Verdict.unsafe))
  legs: List<Leg> = [:pace(5), :left(13), :wait(pause), :make(:hook), :wait(99)]
  (landed, ended) =
    (from_first_pin(stair_stitch(), legs[..4]), from_first_pin(stair_stitch(), legs))
  expect ended.outcome == :bleached and ended.beats - landed.beats == beats_left
  expect verdict_of(from_first_pin(stair_stitch(), legs[..3]), :hook) == verdict
}
