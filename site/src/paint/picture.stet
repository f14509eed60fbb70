// Paints a whole frame, from back to front.
import browser
import ../rules/game { Game, Plan }
import ../rules/point { Point }
import ../scene { Scene }
import ../view/bars { Margins }
import ../view/camera { Camera }
import ./crab
import ./hazards
import ./hints
import ./ledges
import ./pen { Pen }
import ./sea
import ./stitches

pub fn paint(canvas: HTMLCanvasElement, game: Game, scene: Scene, plans: [Plan], bars: Margins) {
  seconds = scene.seconds
  (width, height) = Window.size()
  camera = scene.camera(game.level, Point(F64(width), F64(height)), bars)
  pen = pen_for(canvas, camera) else return
  sea.backdrop(pen, camera, game.level.cool_water, seconds)
  for ledge in game.level.ledges { ledges.support(pen, ledge) }
  for beam in game.level.sunbeams { hazards.sunbeam(pen, game, beam, camera.corner.y, seconds) }
  sea.floor(pen, camera)
  for ledge in game.level.ledges {
    if ledge.ground == :rock { ledges.rock(pen, ledge, seconds) }
  }

  hints.haze(pen, game)
  stitches.paint(pen, game, scene)
  hints.fold(pen, game)
  for i, ledge in game.level.ledges {
    if ledge.ground != :rock { ledges.cord(pen, ledge, scene.twang(i)) }
  }

  stitches.markers(pen, game, scene)
  sea.cool_water(pen, game.level.cool_water, seconds)
  if not game.has_pearl { sea.pearl(pen, game.level.pearl, seconds) }
  hazards.stingers(pen, game, scene)
  for plan in plans { hints.flight(pen, plan, scene, camera) }
  stitches.sparks(pen, scene)
  crab.paint(pen, game, scene)
}

// Sizes the canvas to the window, and returns a pen that draws in the sea's own units.
fn pen_for(canvas: HTMLCanvasElement, camera: Camera) -> Pen? {
  density = min(window.device_pixel_ratio, 2.0)
  width = (camera.window.x * density).to_int_clamped(1, 8192)
  height = (camera.window.y * density).to_int_clamped(1, 8192)
  if canvas.width != width { canvas.width = width }
  if canvas.height != height { canvas.height = height }
  context = try canvas.get_context("2d")
  (scale, origin) = (camera.scale * density, camera.on_screen(Point {}) * density)
  context.set_transform(scale, 0, 0, scale, origin.x, origin.y)
  context.line_cap = :round
  context.line_join = :round
  Pen { context }
}
