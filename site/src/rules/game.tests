import ./ledge { Ledge }
import ./level { Leg }
import ./route

// The crab starts at the first pin with ten stitches behind it. Its rows have 12, 15 and 19.
const pool = Level {
  name: "Pool",
  tip: "",
  yarn: 120,
  bleach_speed: 2,
  head_start: 10,
  ledges: [
    Ledge { left: Point(0, 500), span: 10, ground: :rock },
    Ledge { left: Point(160, 500), span: 10, ground: :fabric(:hump, :right) },
    Ledge { left: Point(200, 400), span: 8, ground: :fabric(:curl, :left) },
    Ledge { left: Point(600, 500), span: 20, ground: :rock },
  ],
  cool_water: Point(900, 470),
  route: [],
}

fn after(legs: [Leg], level: Level = pool) -> Game {
  route.played(level, route.commands(Level { ..level, route: legs }))
}

test "the bleach waits for the first move" { expect after([:wait(600)]).bleached() == 0 }

test "the bleach takes stitches at the level's speed, and catches a crab that stands still" {
  expect after([:right(1), :wait(23)]).bleached() == 4
  expect after([:right(1), :wait(64)]).outcome is none
  expect after([:right(1), :wait(65)]).outcome == :bleached
}

test "the bleach follows every loop, so rows buy time" {
  // Two rows bring the crab back to where it began, with 37 stitches at six beats each behind it.
  expect after([:pace(2), :wait(999)]).beats == 222
}

test "a crab that unpicks its way back to the bleach is caught" {
  expect after([:left(10)]).outcome == :bleached
}

test "a tug spends the time that the rows had bought" {
  expect after([:pace(3), :wait(74)]).lead() == 36
  flung = after([:pace(3), :wait(74), :make(:tug)])
  expect flung.outcome is none and flung.bleached() == 11 and flung.lead() < 26
}

test "a short fling sinks, and a long one gets to cool water" {
  expect after([:pace(1), :make(:tug)]).outcome == :sunk
  expect after([:pace(3), :make(:tug), :right(20)]).outcome == :cooled
}

data Burst { command: Command, times: u8, pause: u8 }

test "the same steps make the same folds, however long the pauses are" (bursts: List<Burst>) {
  var hurried = Game(Level { ..pool, bleach_speed: 0 })
  var slow = copy hurried
  for burst in bursts {
    for _ in 0..burst.times % 32 {
      for command in [burst.command] + List.filled(20, Command.rest) { hurried.beat(command) }
      for command in [burst.command] + List.filled(20 + burst.pause % 8, Command.rest) {
        slow.beat(command)
      }
    }
  }

  expect slow.crab == hurried.crab
}

test "whatever it's told, a walking crab never moves more than a stitch" (bursts: List<Burst>) {
  var game = after([:pace(2), :right(9)])
  for burst in bursts {
    for _ in 0..burst.times % 32 {
      (before, is_flying) = (game.position(), game.crab.flight is not none)
      game.beat(burst.command)
      if is_flying or burst.command is :launch(_) { continue }
      expect game.position().distance_to(before) <= 16.01
    }
  }
}
