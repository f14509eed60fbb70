import ../helpers/tries { played }
import ../rules/game { Verdict }
import ../rules/level { Level }
import ../rules/levels
import ../scene { Scene }
import ./bars { Margins }

fn settled(game: Game) -> Scene {
  var scene = Scene(game)
  for _ in 0..50 { scene.advance(game, game.plans(), 0.1) }
  scene
}

test "the camera opens on the cool water, and then finds the crab" {
  game = Game(levels.casting_on())
  expect Scene(game).aim.focus == Point(920, 334)
  expect settled(game).aim.focus.distance_to(Point(320, 560)) < 1.0
}

test "the camera looks halfway along a fling that's being aimed" {
  // Three rows fling the crab from the pin at 480 to the stitch at 816.
  game = played(levels.frogging(), [:right(4), :pace(3)])
  expect settled(game).aim.focus.distance_to(Point(648, 480)) < 1.0
}

test "the view makes room under a crab that hangs from a roof" {
  // This is the underside of a curl, so all of the crab is below its feet.
  game = played(levels.over_the_top(), [:right(6), :pace(8), :right(44)])
  expect settled(game).aim.heights.to > 60.0
}

// Whether a phone shows the crab and all of its ghost, once the camera has come to rest.
fn phone_shows_ghost(game: Game) -> Bool {
  camera = settled(game).camera(game.level, Point(390, 800), Margins { above: 97, below: 138 })
  ghost = game.reef.shape(game.crab.hint(game.reef) else panic("there's no ghost"))
  ghost.points.all(point => 0.0 < camera.on_screen(point).x < 390.0)
    and 30.0 < camera.on_screen(game.position()).x < 360.0
}

test "at a pin, a phone keeps the ghost in view rather than follow a red or gray fling" {
  (level, steps, rows, verdict) = each(
    (levels.casting_on(), 8, 3, Verdict.unsafe),
    (levels.casting_on(), 8, 6, Verdict.unsafe),
    (levels.over_the_top(), 6, 8, Verdict.unsafe),
    (Level { ..levels.casting_on(), yarn: 45 }, 8, 1, Verdict.refused),
  )
  game = played(level, [:right(steps), :pace(rows)])
  expect game.plans().map(plan => plan.verdict) == [verdict] and phone_shows_ghost(game)
}
