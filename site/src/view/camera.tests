import ../events
import ../rules/game { Command, Game }
import ../rules/level { Level }
import ../rules/levels
import ../rules/reef { Fold, Reef }
import ../rules/route
import ../rules/yarn { row_size }
import ../scene { Scene }

// A window's size, and the heights at which the page's gauge ends and its advice begins.
data Screen { window: Point, gauge: F64, advice: F64 }

fn screen_of(width: F64, height: F64, gauge: F64, advice: F64) -> Screen {
  Screen { window: Point(width, height), gauge, advice }
}

const laptop = screen_of(1280, 710, 49, 629)

// Where there are two of a size, the first has touch.
const screens: List<Screen> = [
  screen_of(667, 375, 85, 260), screen_of(667, 375, 73, 260), screen_of(844, 390, 56, 296),
  screen_of(844, 390, 49, 309), screen_of(568, 320, 85, 213), screen_of(932, 430, 56, 331),
  screen_of(320, 568, 97, 407), screen_of(390, 800, 97, 662), screen_of(1280, 720, 49, 639),
  screen_of(1920, 950, 49, 869),
]

fn Screen.bars(self) -> Margins { Margins { above: @gauge, below: @window.y - @advice } }

fn Screen.view_for(self, sea_top: F64, cool_water: Point, crab: Pose, aim: Aim) -> Camera {
  Camera(@window, @bars(), sea_top, cool_water, crab, aim)
}

const upright = crab_heights(0)

// The view once its focus has caught up with an upright crab.
fn settled(screen: Screen, sea_top: F64, crab: Point, cool_water: Point) -> Camera {
  screen.view_for(sea_top, cool_water, Pose { feet: crab }, Aim { focus: crab, heights: upright })
}

test "a point near either side of the window slides in, and any other stays" {
  (x, slid) = each((-30.0, 70.0), (600.0, 600.0), (1250.0, 1210.0))
  camera = settled(laptop, 90, Point(600, 560), Point(920, 334))
  expect camera.slid_into_view(Point(x, 400), 70) == Point(slid, 400)
}

test "a laptop shows the whole width, unless the crab is right at its side" {
  camera = settled(laptop, 90, Point(each(72.0, 1208.0), 560), Point(920, 334))
  expect camera.scale == 1.0 and camera.on_screen(Point(0, 90)) == Point(0, 60)
}

test "the crab is always in the window, clear of the bars" {
  screen = each(screens)
  crab = Point(each(0.0, 600.0, 1280.0), each(-700.0, 200.0, 600.0))
  sea_top = each(90.0, -500.0)
  cool_water = Point(1190, sea_top + each(120.0, 280.0))
  seen = settled(screen, sea_top, crab, cool_water).on_screen(crab)
  expect 0.0 <= seen.x <= screen.window.x + 0.01 and 60.0 < seen.y < screen.window.y - 70.0
}

test "from Binding Off's third floor up, the cool water is below the bars, and the view never jumps" {
  water = Point(1190, -201)
  heights = List.filled_by(800, i => F64(i) - 200.0)
  tops = heights.map(y => settled(laptop, -321, Point(112, y), water).on_screen(water).y - 44.0)
  for i in 1..tops.size {
    expect heights[i] > 220.0 or tops[i] >= 60.0
    expect 0.0 <= tops[i - 1] - tops[i] < 2.0
  }
}

// The parts of a crab that stick out furthest, each with its radius: a full ball, the tip of the
// hook at each end of its swing, and a foot.
const extremes = [
  (Point(-23, -48), 16.0), (Point(48.6, -31.2), 2.8), (Point(28, -49), 2.8), (Point(25, -2), 2.8),
]

// The top left and bottom right of a crab in the window, whichever way it faces.
fn crab_seen(camera: Camera, feet: Point, tilt: F64) -> (Point, Point) {
  var low = Point(1e9, 1e9), high = Point(-1e9, -1e9)
  ahead = Point(tilt.cos(), tilt.sin())
  for (part, radius) in extremes {
    for side in [-1.0, 1.0] {
      at = feet + ahead * part.x * side - ahead.upright() * part.y
      low = Point(min(low.x, at.x - radius), min(low.y, at.y - radius))
      high = Point(max(high.x, at.x + radius), max(high.y, at.y + radius))
    }
  }

  (camera.on_screen(low), camera.on_screen(high))
}

fn shows_whole_crab(camera: Camera, feet: Point, tilt: F64) -> Bool {
  (low, high) = crab_seen(camera, feet, tilt)
  low.x >= 0.0 and low.y >= 0.0 and high.x <= camera.window.x and high.y <= camera.window.y
}

// Every corner of a level's rocks, and of each fold that its yarn allows, at every lean.
fn all_ground(level: Level) -> List<Point> {
  reef = Reef(level.ledges, level.yarn)
  var found = List<Point>()
  for i, ledge in level.ledges {
    var rows = 0, spent = 0
    while spent <= level.yarn {
      for lean in -3..=3 {
        found.extend(reef.shape(Fold { ledge: i, rows, lean }).points)
      }

      if ledge.ground == :rock { break }
      rows += 1
      spent += row_size(ledge.span, rows)
    }
  }

  found
}

test "on any ledge or fold, the whole crab is in the window, wherever the focus has got to" {
  set_time_limit(120s)
  level = levels.all[each(0..levels.all.size)]
  for i, feet in all_ground(level) {
    // Going round by a radian at a time tries it every way up.
    tilt = F64(i)
    for screen in screens {
      for focus in [feet, feet + Point(220, 200), feet - Point(220, 200), level.cool_water] {
        aim = Aim { focus, heights: upright }
        camera = screen.view_for(level.top(), level.cool_water, Pose { feet, tilt }, aim)
        expect shows_whole_crab(camera, feet, tilt)
      }
    }
  }
}

test "a crab that has come to rest is between the bars, whichever way up it is" {
  (screen, tilt) = (each(screens), F64(each(0..63)) / 10.0)
  for y in -450..=590 by 10 {
    feet = Point(600, F64(y))
    aim = Aim { focus: feet, heights: crab_heights(tilt) }
    camera = screen.view_for(-321, Point(1190, -201), Pose { feet, tilt }, aim)
    (low, high) = crab_seen(camera, feet, tilt)
    expect screen.gauge <= low.y and high.y <= screen.advice
  }
}

test "on any ledge or fold, the crab is between the bars, and so is the cool water if both fit" {
  set_time_limit(120s)
  level = levels.all[each(0..levels.all.size)]
  screen = each(screens)
  (gauge, advice) = (screen.gauge, screen.advice)
  water = level.cool_water
  for feet in all_ground(level) {
    camera = settled(screen, level.top(), feet, water)
    (head, toes) = (camera.on_screen(feet - Point(0, 65)).y, camera.on_screen(feet + Point(0, 1)).y)
    (top, bottom) =
      (camera.on_screen(water - Point(0, 46)).y, camera.on_screen(water + Point(0, 46)).y)
    expect gauge - 0.01 <= head and toes <= advice + 0.01
    if max(toes, bottom) - min(head, top) <= advice - gauge {
      expect gauge - 0.01 <= top and bottom <= advice + 0.01
    }
  }
}

fn camera_on(game: Game, scene: Scene, screen: Screen) -> Camera {
  scene.camera(game.level, screen.window, screen.bars())
}

test "a level opens with its cool water in the window, as well as the crab" {
  game = Game(levels.all[each(0..levels.all.size)])
  camera = camera_on(game, Scene(game), each(screens))
  (water, radius) = (camera.on_screen(game.level.cool_water), 43.9 * camera.scale)
  expect radius <= water.x <= camera.window.x - radius
  expect radius <= water.y <= camera.window.y - radius
  expect shows_whole_crab(camera, game.position(), 0)
}

// Plays a try from its first frame, at 20 frames to a beat, so that a jump stands out from a pan.
fn expect_steady_view(take game: Game, commands: [Command], screen: Screen) {
  var scene = Scene(game)
  var camera = camera_on(game, scene, screen)
  for command in commands {
    if game.outcome is not none { return }
    plans = game.plans()
    for _ in 0..20 {
      scene.advance(game, plans, 1.0 / 240.0)
      was_at = camera.on_screen(scene.crab())
      camera = camera_on(game, scene, screen)
      expect game.crab.flight is not none or shows_whole_crab(camera, scene.crab(), scene.tilt)
      expect camera.on_screen(scene.crab()).distance_to(was_at) < 9.0
    }

    before = copy game
    game.beat(command)
    scene.follow(game, events.between(before, game), 0)
  }
}

test "on every frame of each route, the whole crab is in the window, and the view doesn't jump" {
  set_time_limit(120s)
  game = Game(levels.all[each(0..levels.all.size)])
  expect_steady_view(game, route.commands(game), each(screens))
}

test "on every frame of any play, the whole crab is in the window, and the view doesn't jump" (
  level: u8,
  screen: u8,
  start: u8,
  bursts: [(Command, u8); 6],
) {
  set_time_limit(120s)
  game = Game(levels.all[Int(level) % levels.all.size])
  way_through = route.commands(game)
  played = bursts.flat_map(((command, times)) => List.filled(Int(times % 32), command))
  commands = way_through[..way_through.size * Int(start) / 256] + played
  expect_steady_view(game, commands, screens[Int(screen) % screens.size])
}
