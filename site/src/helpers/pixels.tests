// Reading the canvas.
import test_tabs { BrowserTab, TestColor, css, wait }
import ../rules/game { Game }
import ../rules/point { Point }
import ../scene { Scene }
import ../view/bars { Margins }
import ../view/camera { Camera }

pub fn is_white(color: TestColor) -> Bool { min(color.r, min(color.g, color.b)) > 225 }
pub fn is_warm(color: TestColor) -> Bool { color.r > 220 and color.g < 200 }
pub fn is_gray(color: TestColor) -> Bool { color.r == color.g == color.b and 100 < color.r < 200 }

// The color at a point in the sea, which the camera shows 30 pixels higher.
pub fn seen_at(tab: BrowserTab, x: F64, y: F64) -> TestColor {
  tab.color_at(css("canvas"), x, y - 30.0)
}

// Makes a tab's pixels the sea's units again, and waits two beats for the picture to settle.
pub fn enlarge(tab: BrowserTab) {
  tab.resize(1280, 710)
  wait(167ms)
}

// Resizes a tab that has got to this game, lets its view come to rest, and returns that view.
pub fn view_at_rest(tab: BrowserTab, game: Game, width: Int, height: Int) -> Camera {
  tab.resize(width, height)
  tab.set_frame_rate(4)
  wait(1500ms)
  var scene = Scene(game)
  for _ in 0..3 { scene.advance(game, game.plans(), 1) }
  above = tab.bounding_boxes(css(".gauge, .toolbar")).map(box => box.y + box.height).sorted()[1]
  bars = Margins { above, below: F64(height) - tab.bounding_box(css("footer p")).y }
  scene.camera(game.level, Point(F64(width), F64(height)), bars)
}
