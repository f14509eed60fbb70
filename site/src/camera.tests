import ./events
import ./rules/game { Command, Game }
import ./rules/level { Level }
import ./rules/levels
import ./rules/reef { Fold, Reef }
import ./rules/route
import ./rules/yarn { row_size }
import ./scene { Scene }

const windows: List<Point> = [
  Point(1280, 720), Point(1920, 950), Point(390, 800), Point(320, 568), Point(844, 390),
  Point(667, 375),
]

// The view once its focus has caught up with the crab.
fn settled(window: Point, sea_top: F64, crab: Point, cool_water: Point) -> Camera {
  Camera(window, sea_top, Aim { focus: crab, crab }, cool_water)
}

test "a point near either side of the window slides in, and any other stays" {
  (x, slid) = each((-30.0, 70.0), (600.0, 600.0), (1250.0, 1210.0))
  camera = settled(Point(1280, 710), 90, Point(600, 560), Point(920, 334))
  expect camera.slid_into_view(Point(x, 400), 70) == Point(slid, 400)
}

test "a laptop shows the whole width, unless the crab is right at its side" {
  camera = settled(Point(1280, 710), 90, Point(each(72.0, 1208.0), 560), Point(920, 334))
  expect camera.scale == 1.0 and camera.on_screen(Point(0, 90)) == Point(0, 60)
}

test "the crab is always in the window, clear of the bars" {
  window = each(Point(390, 800), Point(844, 390), Point(1920, 950))
  crab = Point(each(0.0, 600.0, 1280.0), each(-700.0, 200.0, 600.0))
  sea_top = each(90.0, -500.0)
  cool_water = Point(1190, sea_top + each(120.0, 280.0))
  seen = settled(window, sea_top, crab, cool_water).on_screen(crab)
  expect 0.0 <= seen.x <= window.x + 0.01 and 60.0 < seen.y < window.y - 70.0
}

test "from Binding Off's third floor up, the cool water is below the bars, and the view never jumps" {
  water = Point(1190, -201)
  heights = List.filled_by(800, i => F64(i) - 200.0)
  tops = heights.map(
    y => settled(Point(1280, 710), -321, Point(112, y), water).on_screen(water).y - 44.0
  )
  for i in 1..tops.size {
    expect heights[i] > 220.0 or tops[i] >= 60.0
    expect 0.0 <= tops[i - 1] - tops[i] < 2.0
  }
}

// The far side of a full ball is the furthest part of the crab from its feet.
fn shows_whole_crab(camera: Camera, feet: Point) -> Bool {
  (seen, reach) = (camera.on_screen(feet), 71.0 * camera.scale)
  reach <= seen.x <= camera.window.x - reach and reach <= seen.y <= camera.window.y - reach
}

// Every corner of a level's rocks, and of each fold that its yarn allows, at every lean.
fn all_ground(level: Level) -> List<Point> {
  reef = Reef(level.ledges, level.yarn)
  var found = List<Point>()
  for i, ledge in level.ledges {
    var rows = 0, spent = 0
    while spent <= level.yarn {
      for lean in -3..=3 {
        found.extend(reef.shape(Fold { ledge: i, rows, lean }).points)
      }

      if ledge.ground == :rock { break }
      rows += 1
      spent += row_size(ledge.span, rows)
    }
  }

  found
}

test "on any ledge or fold, the whole crab is in the window, wherever the focus has got to" {
  level = levels.all[each(0..levels.all.size)]
  for feet in all_ground(level) {
    for window in windows {
      for focus in [feet, feet + Point(220, 200), feet - Point(220, 200), level.cool_water] {
        camera = Camera(window, level.top(), Aim { focus, crab: feet }, level.cool_water)
        expect shows_whole_crab(camera, feet)
      }
    }
  }
}

// Where the page's gauge ends and its advice begins, in some windows, with touch and without.
const rooms: List<(Point, F64, F64)> = [
  (Point(667, 375), 97, 260), (Point(667, 375), 85, 260), (Point(844, 390), 56, 296),
  (Point(844, 390), 49, 309), (Point(568, 320), 97, 213), (Point(932, 430), 56, 331),
  (Point(320, 568), 97, 407), (Point(390, 800), 97, 662), (Point(1280, 720), 49, 639),
]

test "on any ledge or fold, the crab is between the bars, and so is the cool water if both fit" {
  level = levels.all[each(0..levels.all.size)]
  (window, gauge, advice) = each(rooms)
  water = level.cool_water
  for feet in all_ground(level) {
    camera = settled(window, level.top(), feet, water)
    (head, toes) = (camera.on_screen(feet - Point(0, 65)).y, camera.on_screen(feet + Point(0, 1)).y)
    (top, bottom) =
      (camera.on_screen(water - Point(0, 46)).y, camera.on_screen(water + Point(0, 46)).y)
    expect gauge - 0.01 <= head and toes <= advice + 0.01
    if max(toes, bottom) - min(head, top) <= advice - gauge {
      expect gauge - 0.01 <= top and bottom <= advice + 0.01
    }
  }
}

fn camera_on(game: Game, scene: Scene, window: Point) -> Camera {
  Camera(window, game.level.top(), scene.aim(), game.level.cool_water)
}

test "a level opens with its cool water in the window, as well as the crab" {
  game = Game(levels.all[each(0..levels.all.size)])
  camera = camera_on(game, Scene(game), each(windows))
  (water, radius) = (camera.on_screen(game.level.cool_water), 43.9 * camera.scale)
  expect radius <= water.x <= camera.window.x - radius
  expect radius <= water.y <= camera.window.y - radius
  expect shows_whole_crab(camera, game.position())
}

// Plays a try from its first frame, at 20 frames to a beat, so that a jump stands out from a pan.
fn expect_steady_view(take game: Game, commands: [Command], window: Point) {
  var scene = Scene(game)
  var camera = camera_on(game, scene, window)
  for command in commands {
    if game.outcome is not none { return }
    plans = game.plans()
    for _ in 0..20 {
      scene.advance(game, plans, 1.0 / 240.0)
      was_at = camera.on_screen(scene.crab())
      camera = camera_on(game, scene, window)
      expect game.crab.flight is not none or shows_whole_crab(camera, scene.crab())
      expect camera.on_screen(scene.crab()).distance_to(was_at) < 9.0
    }

    before = copy game
    game.beat(command)
    scene.follow(game, events.between(before, game), 0)
  }
}

test "on every frame of each route, the whole crab is in the window, and the view doesn't jump" {
  set_time_limit(120s)
  game = Game(levels.all[each(0..levels.all.size)])
  expect_steady_view(game, route.commands(game), each(windows))
}

test "on every frame of any play, the whole crab is in the window, and the view doesn't jump" (
  level: u8,
  window: u8,
  start: u8,
  bursts: [(Command, u8); 6],
) {
  set_time_limit(120s)
  game = Game(levels.all[Int(level) % levels.all.size])
  way_through = route.commands(game)
  played = bursts.flat_map(((command, times)) => List.filled(Int(times % 32), command))
  commands = way_through[..way_through.size * Int(start) / 256] + played
  expect_steady_view(game, commands, windows[Int(window) % windows.size])
}
