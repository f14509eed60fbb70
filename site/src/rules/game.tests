import ../helpers/tries { played }
import ./hazards { Jellyfish, Sunbeam }
import ./ledge { Ledge }

// The crab starts at the first pin with ten stitches behind it. Its rows have 12, 15 and 19.
const pool = Level {
  name: "Pool",
  tip: "",
  yarn: 120,
  bleach_speed: 2,
  head_start: 10,
  ledges: [
    Ledge { left: Point(0, 500), span: 10, ground: :rock },
    Ledge { left: Point(160, 500), span: 10, ground: :fabric(:hump, :right) },
    Ledge { left: Point(200, 400), span: 8, ground: :fabric(:curl, :left) },
    Ledge { left: Point(600, 500), span: 20, ground: :rock },
  ],
  pearl: Point(240, 400),
  cool_water: Point(900, 470),
  route: [],
}

test "the bleach waits for the first move" { expect played(pool, [:wait(600)]).bleached() == 0 }

test "the bleach takes stitches at the level's speed, and catches a crab that stands still" {
  expect played(pool, [:right(1), :wait(23)]).bleached() == 4
  expect played(pool, [:right(1), :wait(64)]).outcome is none
  expect played(pool, [:right(1), :wait(65)]).outcome == :bleached
}

test "the bleach follows every loop, so rows buy time" {
  // Two rows bring the crab back to where it began, with 37 stitches at six beats each behind it.
  expect played(pool, [:pace(2), :wait(999)]).beats == 222
}

test "a crab that unpicks its way back to the bleach is caught" {
  expect played(pool, [:left(10)]).outcome == :bleached
}

test "a tug spends the time that the rows had bought" {
  expect played(pool, [:pace(3), :wait(74)]).lead() == 36
  flung = played(pool, [:pace(3), :wait(74), :make(:tug)])
  expect flung.outcome is none and flung.bleached() == 11 and flung.lead() < 26
}

test "a tug leaves the bleach where it was, if it hadn't got to the rows" {
  // Three rows take 46 beats, and the bleach needs 48 for eight of the ten stitches before them.
  var game = played(pool, [:pace(3), :wait(2)])
  game.beat(:launch(:tug))
  expect game.bleached() == 8 and game.lead() == 5
}

test "a short fling sinks, and a long one gets to cool water" {
  expect played(pool, [:pace(1), :make(:tug)]).outcome == :sunk
  expect played(pool, [:pace(3), :make(:tug), :right(20)]).outcome == :cooled
}

test "the pearl is taken by coming near it" {
  expect not played(pool, [:pace(2)]).has_pearl
  expect played(pool, [:pace(3)]).has_pearl
}

test "an urchin stings a crab that walks into it, or is flung through it" {
  spiny = Level { ..pool, urchins: [Point(90, 490), Point(490, 425)] }
  expect played(spiny, [:left(2)]).outcome is none
  expect played(spiny, [:left(3)]).outcome == :stung
  expect played(spiny, [:pace(3), :make(:tug)]).outcome == :stung
}

test "a fling isn't called safe if it falls short, or meets an urchin or the sun" {
  expect played(pool, [:pace(3)]).survives(:tug) and not played(pool, [:pace(1)]).survives(:tug)
  spiny = Level { ..pool, urchins: [Point(660, 490)] }
  sunny = Level { ..pool, sunbeams: [Sunbeam { left: 400, right: 550, heat: 120 }] }
  expect not played(each(spiny, sunny), [:pace(3)]).survives(:tug)
}

test "a jellyfish can be waited out" {
  jelly = Jellyfish { center: Point(490, 425), sway: Point(0, 150), period: 100 }
  drifting = Level { ..pool, jellyfish: [jelly] }
  expect played(drifting, [:pace(3), :make(:tug)]).outcome == :stung
  expect played(drifting, [:pace(3), :wait(25), :make(:tug)]).outcome is none
}

test "sunlight hurries the bleach on bare rock, but not on fabric or under a roof" {
  sunny = Level {
    ..pool,
    yarn: 300,
    ledges: [
      pool.ledges[0],
      Ledge { left: Point(160, 500), span: 8, ground: :fabric(:curl, :right) },
      Ledge { left: Point(288, 500), span: 20, ground: :rock },
    ],
    sunbeams: [Sunbeam { left: 200, right: 400, heat: 36 }],
  }

  // The first row takes ten beats at a sixth of a stitch each, and a beat in the sun takes three.
  expect played(sunny, [:pace(1)]).bleached() == 1
  expect played(sunny, [:pace(1), :right(4)]).bleached() == 13
  expect played(sunny, [:pace(1), :right(8)]).sun_heat() is none
  expect played(sunny, [:pace(7), :right(4)]).sun_heat() is none
}

test "a crab with an empty ball plays on if it can tug by turning round" {
  // The row's 12 stitches pay for a fling back along its ledge, but not for one into the abyss.
  short = Level { ..pool, yarn: 22 }
  game = played(short, [:pace(1), :make(:tug)])
  expect game.crab.yarn.ball == 0 and game.outcome is none
  expect played(short, [:pace(1), :left(1), :make(:tug)]).crab.yarn.rows_on(1) == 0
}

// The ball runs out on the last stitch of a row of 6, which is too few to pay for any fling.
const dead_end = Level {
  ..pool,
  yarn: 16,
  ledges: [pool.ledges[0], Ledge { ..pool.ledges[1], span: 4 }],
}

test "a try ends on the beat that strands the crab" {
  expect played(dead_end, [:right(5), :wait(3)]).outcome is none
  expect played(dead_end, [:right(6)]).outcome == :stranded
}

test "any other ending on that beat comes first" {
  (level, outcome) = each(
    (Level { ..dead_end, cool_water: Point(264, 500) }, Outcome.cooled),
    (Level { ..dead_end, urchins: [Point(250, 500)] }, Outcome.stung),
    (Level { ..dead_end, bleach_speed: 32 }, Outcome.bleached),
  )
  game = played(level, [:right(6)])
  expect game.crab.is_stranded(game.reef) and game.outcome == outcome
}

data Burst { command: Command, times: u8, pause: u8 }

test "the same steps make the same folds, however long the pauses are" (bursts: List<Burst>) {
  var hurried = Game(Level { ..pool, bleach_speed: 0 })
  var slow = copy hurried
  for burst in bursts {
    for _ in 0..burst.times % 32 {
      for command in [burst.command] + List.filled(20, Command.rest) { hurried.beat(command) }
      for command in [burst.command] + List.filled(20 + burst.pause % 8, Command.rest) {
        slow.beat(command)
      }
    }
  }

  expect slow.crab == hurried.crab
}

test "whatever it's told, a walking crab never moves more than a stitch" (bursts: List<Burst>) {
  var game = played(pool, [:pace(2), :right(9)])
  for burst in bursts {
    for _ in 0..burst.times % 32 {
      (before, is_flying) = (game.position(), game.crab.flight is not none)
      game.beat(burst.command)
      if is_flying or burst.command is :launch(_) { continue }
      expect game.position().distance_to(before) <= 16.01
    }
  }
}
