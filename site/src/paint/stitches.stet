// The mosaic of stitches, and the bleach that pales it.
import ../mosaic { Tile }
import ../rules/game { Game }
import ../scatter { scatter }
import ../scene { Scene }
import ./pen { Pen }

const grout = "#24123f"
const row_hues = [332, 12, 36, 52, 135, 174, 200, 262, 298]

// How pale the stitches just ahead of the bleach have turned.
const paling = [0.6, 0.3, 0.12]

pub fn paint(pen: Pen, game: Game, scene: Scene) {
  for ledge in 0..game.reef.ledges.size {
    pen.shape(game.reef.surface(game.crab.yarn, ledge).points, grout)
  }

  for i, tile in scene.tiles {
    pallor = if i < game.bleached() { 1.0 } else { paling.get(i - game.bleached()) else 0.0 }
    paint_tile(pen, tile, color(tile.row, i, pallor))
  }

  if scene.tiles.get(game.bleached()) is some(next) {
    pen.glow(next.center(), 30.0 + 4.0 * (scene.seconds * 7.0).sin(), "255 255 255", 0.75)
  }
}

// Each row has its own hue, from which its stitches stray a little, as hand-dyed yarn does.
pub fn color(row: Int, stitch: Int, pallor: F64) -> Text {
  hue = F64(row_hues[row % row_hues.size]) + scatter(F64(stitch)) * 14.0 - 7.0
  light = 53.0 + F64(stitch % 2) * 9.0
  "hsl({hue.round()} {(92.0 - 80.0 * pallor).round()}% {(light + (94.0 - light) * pallor).round()}%)"
}

fn paint_tile(pen: Pen, tile: Tile, fill: Str) {
  pen.shape([tile.first.foot, tile.first.head, tile.second.head, tile.second.foot], fill)
  pen.stroke(1.7, grout)
  glint = [tile.first.head, tile.second.head].map(head => head.toward(tile.center(), 0.4))
  pen.line(glint, 1.6, "rgb(255 255 255 / 0.45)")
}
