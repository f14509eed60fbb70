import ./events
import ./rules/game { Command, Game }
import ./rules/level { Level }
import ./rules/levels
import ./rules/reef { Fold, Reef }
import ./rules/route
import ./rules/yarn { row_size }
import ./scene { Scene }

const windows: List<Point> = [
  Point(1280, 720), Point(1920, 950), Point(390, 800), Point(320, 568), Point(844, 390),
  Point(667, 375),
]

// The far side of a full ball is the furthest part of the crab from its feet.
fn shows_whole_crab(camera: Camera, feet: Point) -> Bool {
  (seen, reach) = (camera.on_screen(feet), 71.0 * camera.scale)
  reach <= seen.x <= camera.window.x - reach and reach <= seen.y <= camera.window.y - reach
}

// Every corner of a level's rocks, and of each fold that its yarn allows, at every lean.
fn all_ground(level: Level) -> List<Point> {
  reef = Reef(level.ledges, level.yarn)
  var found = List<Point>()
  for i, ledge in level.ledges {
    var rows = 0, spent = 0
    while spent <= level.yarn {
      for lean in -3..=3 {
        found.extend(reef.shape(Fold { ledge: i, rows, lean }).points)
      }

      if ledge.ground == :rock { break }
      rows += 1
      spent += row_size(ledge.span, rows)
    }
  }

  found
}

test "on any ledge or fold, the whole crab is in the window, wherever the focus has got to" {
  level = levels.all[each(0..levels.all.size)]
  for feet in all_ground(level) {
    for window in windows {
      for focus in [feet, feet + Point(220, 200), feet - Point(220, 200), level.cool_water] {
        expect shows_whole_crab(Camera(window, level.top(), focus, level.cool_water), feet)
      }
    }
  }
}

fn camera_on(game: Game, scene: Scene, window: Point) -> Camera {
  Camera(window, game.level.top(), scene.focus, game.level.cool_water)
}

// Plays a try from its first frame, at 20 frames to a beat, so that a jump stands out from a pan.
fn expect_steady_view(take game: Game, commands: [Command], window: Point) {
  var scene = Scene(game)
  var camera = camera_on(game, scene, window)
  for command in commands {
    if game.outcome is not none { return }
    plans = game.plans()
    for _ in 0..20 {
      scene.advance(game, plans, 1.0 / 240.0)
      was_at = camera.on_screen(scene.crab())
      camera = camera_on(game, scene, window)
      expect game.crab.flight is not none or shows_whole_crab(camera, scene.crab())
      expect camera.on_screen(scene.crab()).distance_to(was_at) < 16.0 * camera.scale
    }

    before = copy game
    game.beat(command)
    scene.follow(game, events.between(before, game), 0)
  }
}

test "on every frame of each route, the whole crab is in the window, and the view doesn't jump" {
  set_time_limit(120s)
  game = Game(levels.all[each(0..levels.all.size)])
  expect_steady_view(game, route.commands(game), each(windows))
}

test "on every frame of any play, the whole crab is in the window, and the view doesn't jump" (
  level: u8,
  window: u8,
  start: u8,
  bursts: [(Command, u8); 6],
) {
  set_time_limit(120s)
  game = Game(levels.all[Int(level) % levels.all.size])
  way_through = route.commands(game)
  played = bursts.flat_map(((command, times)) => List.filled(Int(times % 32), command))
  commands = way_through[..way_through.size * Int(start) / 256] + played
  expect_steady_view(game, commands, windows[Int(window) % windows.size])
}
