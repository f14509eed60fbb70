import ./hazards { Jellyfish, Sunbeam }
import ./ledge { Ledge }
import ./level { Leg }
import ./route

// The crab starts at the first pin with ten stitches behind it. Its rows have 12, 15 and 19.
const pool = Level {
  name: "Pool",
  tip: "",
  yarn: 120,
  bleach_speed: 2,
  head_start: 10,
  ledges: [
    Ledge { left: Point(0, 500), span: 10, ground: :rock },
    Ledge { left: Point(160, 500), span: 10, ground: :fabric(:hump, :right) },
    Ledge { left: Point(200, 400), span: 8, ground: :fabric(:curl, :left) },
    Ledge { left: Point(600, 500), span: 20, ground: :rock },
  ],
  pearl: Point(240, 400),
  cool_water: Point(900, 470),
  route: [],
}

fn after(legs: [Leg], level: Level = pool) -> Game { route.played(Level { ..level, route: legs }) }

test "the bleach waits for the first move" { expect after([:wait(600)]).bleached() == 0 }

test "the bleach takes stitches at the level's speed, and catches a crab that stands still" {
  expect after([:right(1), :wait(23)]).bleached() == 4
  expect after([:right(1), :wait(64)]).outcome is none
  expect after([:right(1), :wait(65)]).outcome == :bleached
}

test "the bleach follows every loop, so rows buy time" {
  // Two rows bring the crab back to where it began, with 37 stitches at six beats each behind it.
  expect after([:pace(2), :wait(999)]).beats == 222
}

test "a crab that unpicks its way back to the bleach is caught" {
  expect after([:left(10)]).outcome == :bleached
}

test "a tug spends the time that the rows had bought" {
  expect after([:pace(3), :wait(74)]).lead() == 36
  flung = after([:pace(3), :wait(74), :make(:tug)])
  expect flung.outcome is none and flung.bleached() == 11 and flung.lead() < 26
}

test "a tug leaves the bleach where it was, if it hadn't got to the rows" {
  // Three rows take 46 beats, and the bleach needs 48 for eight of the ten stitches before them.
  var game = after([:pace(3), :wait(2)])
  game.beat(:launch(:tug))
  expect game.bleached() == 8 and game.lead() == 5
}

test "a short fling sinks, and a long one gets to cool water" {
  expect after([:pace(1), :make(:tug)]).outcome == :sunk
  expect after([:pace(3), :make(:tug), :right(20)]).outcome == :cooled
}

test "the pearl is taken by coming near it" {
  expect not after([:pace(2)]).has_pearl
  expect after([:pace(3)]).has_pearl
}

test "an urchin stings a crab that walks into it, or is flung through it" {
  spiny = Level { ..pool, urchins: [Point(90, 490), Point(490, 425)] }
  expect after([:left(2)], level: spiny).outcome is none
  expect after([:left(3)], level: spiny).outcome == :stung
  expect after([:pace(3), :make(:tug)], level: spiny).outcome == :stung
}

test "a fling isn't called safe if it falls short, or meets an urchin or the sun" {
  expect after([:pace(3)]).survives(:tug) and not after([:pace(1)]).survives(:tug)
  spiny = Level { ..pool, urchins: [Point(660, 490)] }
  sunny = Level { ..pool, sunbeams: [Sunbeam { left: 400, right: 550, heat: 120 }] }
  expect not after([:pace(3)], level: each(spiny, sunny)).survives(:tug)
}

test "a jellyfish can be waited out" {
  jelly = Jellyfish { center: Point(490, 425), sway: Point(0, 150), period: 100 }
  drifting = Level { ..pool, jellyfish: [jelly] }
  expect after([:pace(3), :make(:tug)], level: drifting).outcome == :stung
  expect after([:pace(3), :wait(25), :make(:tug)], level: drifting).outcome is none
}

test "sunlight hurries the bleach on bare rock, but not on fabric or under a roof" {
  sunny = Level {
    ..pool,
    yarn: 300,
    ledges: [
      pool.ledges[0],
      Ledge { left: Point(160, 500), span: 8, ground: :fabric(:curl, :right) },
      Ledge { left: Point(288, 500), span: 20, ground: :rock },
    ],
    sunbeams: [Sunbeam { left: 200, right: 400, heat: 36 }],
  }

  // The first row takes ten beats at a sixth of a stitch each, and a beat in the sun takes three.
  expect after([:pace(1)], level: sunny).bleached() == 1
  expect after([:pace(1), :right(4)], level: sunny).bleached() == 13
  expect after([:pace(1), :right(8)], level: sunny).sun_heat() is none
  expect after([:pace(7), :right(4)], level: sunny).sun_heat() is none
}

test "a crab with an empty ball plays on if it can tug by turning round" {
  // The row's 12 stitches pay for a fling back along its ledge, but not for one into the abyss.
  short = Level { ..pool, yarn: 22 }
  game = after([:pace(1), :make(:tug)], level: short)
  expect game.crab.yarn.ball == 0 and game.outcome is none
  expect after([:pace(1), :left(1), :make(:tug)], level: short).crab.yarn.rows_on(1) == 0
}

// The ball runs out on the last stitch of a row of 6, which is too few to pay for any fling.
const dead_end = Level {
  ..pool,
  yarn: 16,
  ledges: [pool.ledges[0], Ledge { ..pool.ledges[1], span: 4 }],
}

test "a try ends on the beat that strands the crab" {
  expect after([:right(5), :wait(3)], level: dead_end).outcome is none
  expect after([:right(6)], level: dead_end).outcome == :stranded
}

test "any other ending on that beat comes first" {
  (level, outcome) = each(
    (Level { ..dead_end, cool_water: Point(264, 500) }, Outcome.cooled),
    (Level { ..dead_end, urchins: [Point(250, 500)] }, Outcome.stung),
    (Level { ..dead_end, bleach_speed: 32 }, Outcome.bleached),
  )
  game = after([:right(6)], level: level)
  expect game.crab.is_stranded(game.reef) and game.outcome == outcome
}

data Burst { command: Command, times: u8, pause: u8 }

test "the same steps make the same folds, however long the pauses are" (bursts: List<Burst>) {
  var hurried = Game(Level { ..pool, bleach_speed: 0 })
  var slow = copy hurried
  for burst in bursts {
    for _ in 0..burst.times % 32 {
      for command in [burst.command] + List.filled(20, Command.rest) { hurried.beat(command) }
      for command in [burst.command] + List.filled(20 + burst.pause % 8, Command.rest) {
        slow.beat(command)
      }
    }
  }

  expect slow.crab == hurried.crab
}

test "whatever it's told, a walking crab never moves more than a stitch" (bursts: List<Burst>) {
  var game = after([:pace(2), :right(9)])
  for burst in bursts {
    for _ in 0..burst.times % 32 {
      (before, is_flying) = (game.position(), game.crab.flight is not none)
      game.beat(burst.command)
      if is_flying or burst.command is :launch(_) { continue }
      expect game.position().distance_to(before) <= 16.01
    }
  }
}
