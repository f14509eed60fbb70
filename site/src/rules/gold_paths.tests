// What a path's color promises, in the levels themselves.
import ../helpers/tries { from_first_pin, is_refused }
import ./flight { Move }
import ./game { Command, Game, Verdict }
import ./level { Leg }
import ./levels { buying_time, over_the_top, stair_stitch }
import ./route

// Makes each move, and then stands still for a second, which is 12 beats.
fn expect_true_plans(game: Game, in_flight: Command = :rest) {
  for plan in game.plans() {
    expect (plan.verdict == :refused) == is_refused(game, :launch(plan.flight.move))
    if plan.verdict == :refused { continue }
    var trial = copy game
    trial.beat(:launch(plan.flight.move))
    while trial.crab.flight is not none and trial.outcome is none { trial.beat(in_flight) }
    if trial.outcome is none { expect plan.flight.path.last() == trial.position() }
    for _ in 0..12 { trial.beat(:rest) }
    expect (plan.verdict == :safe) == (trial.outcome is none or trial.outcome == :cooled)
  }
}

test "after any play, a move lands where its plan said" (
  level: u8,
  start: u8,
  bursts: List<(Command, u8)>,
) {
  var game = Game(levels.all[Int(level) % levels.all.size])
  way_through = route.commands(game)
  for command in way_through[..way_through.size * Int(start) / 256] { game.beat(command) }
  for (command, times) in bursts {
    for _ in 0..times % 64 { game.beat(command) }
    expect_true_plans(game, in_flight: command)
  }
}

test "at every beat of each route, every move does what its plan said" {
  set_time_limit(120s)
  var game = Game(levels.all[each(0..levels.all.size)])
  for command in route.commands(game) {
    game.beat(command)
    expect_true_plans(game)
  }
}

fn verdict_of(game: Game, move: Move) -> Verdict? {
  game.plans().first_where(plan => plan.flight.move == move)?.verdict
}

test "a tug that lands a beat ahead of the bleach isn't safe, and can still be made" {
  legs: List<Leg> = [:pace(2), :right(20)]
  var flung = from_first_pin(buying_time(), legs + [Leg.make(:tug)])
  expect flung.crab.spot.ledge == 2 and flung.outcome is none
  flung.beat(:rest)
  expect flung.outcome == :bleached
  expect verdict_of(from_first_pin(buying_time(), legs), :tug) == :unsafe
}

test "a tug that lands short of the sun is safe" {
  expect verdict_of(from_first_pin(buying_time(), [:pace(1)]), :tug) == :safe
  flung = from_first_pin(buying_time(), [:pace(1), :make(:tug), :wait(12)])
  expect (flung.crab.yarn.in_reef(), flung.crab.yarn.ball) == (28, 372) and flung.outcome is none
}

test "a drop that would strand the crab isn't safe" {
  expect verdict_of(from_first_pin(over_the_top(), [:pace(10), :right(57)]), :drop) == :unsafe
}

test "a move is safe if the crab lasts to the 13th beat after landing, and not if only to the 12th" {
  (pause, beats_left, verdict) = each((452, 13, Verdict.safe), (453, 12, Verdict.unsafe))
  legs: List<Leg> = [:pace(5), :left(13), :wait(pause), :make(:hook), :wait(99)]
  (landed, ended) =
    (from_first_pin(stair_stitch(), legs[..4]), from_first_pin(stair_stitch(), legs))
  expect ended.outcome == :bleached and ended.beats - landed.beats == beats_left
  expect verdict_of(from_first_pin(stair_stitch(), legs[..3]), :hook) == verdict
}
