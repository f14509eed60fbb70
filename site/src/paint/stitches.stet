// The mosaic of stitches, and the bleach that pales it.
import ../mosaic { Thread, Tile }
import ../rules/game { Game }
import ../rules/point { Point }
import ../rules/reef { Fold }
import ../scatter { heading, scatter }
import ../scene { Scene, spark_seconds }
import ./pen { Pen }

const grout = "#24123f"
const marker_color = "#8ff0ff"
const row_hues = [332, 12, 36, 52, 150, 182, 208, 262, 298]

// How pale the stitches just ahead of the bleach have turned.
const paling = [0.6, 0.3, 0.12]

pub fn paint(pen: Pen, game: Game, scene: Scene) {
  for ledge in 0..game.reef.ledges.size {
    var fold = Fold(game.crab.yarn, ledge)

    // The backing mustn't show ahead of a row that's still springing up.
    if scene.spring(fold) < 0.9 { fold.rows -= 1 }
    pen.shape(game.reef.shape(fold).points, grout)
  }

  // Later yarn lies over earlier, whether it's a tile or a thread.
  threads = mosaic.threads(scene.tiles)
  for i, tile in scene.tiles {
    pallor = if i < game.bleached() { 1.0 } else { paling.get(i - game.bleached()) else 0.0 }
    paint_tile(pen, tile, scene.spring(tile.fold), color(tile.row(), i, pallor))
    for thread in threads {
      if thread.along == i + 1 { paint_thread(pen, thread, game.bleached()) }
    }
  }

  if scene.tiles.get(game.bleached()) is some(next) {
    pen.glow(next.center(), 30.0 + 4.0 * (scene.seconds * 7.0).sin(), "255 255 255", 0.75)
  }
}

// Each row has its own hue, from which its stitches stray a little, as hand-dyed yarn does.
pub fn color(row: Int, stitch: Int, pallor: F64) -> Text {
  hue = F64(row_hues[row % row_hues.size]) + scatter(F64(stitch)) * 14.0 - 7.0
  light = 56.0 + F64(stitch % 2) * 9.0
  "hsl({hue.round()} {(86.0 - 74.0 * pallor).round()}% {(light + (94.0 - light) * pallor).round()}%)"
}

fn paint_tile(pen: Pen, tile: Tile, height: F64, fill: Str) {
  heads = [tile.first, tile.second].map(post => post.foot.toward(post.head, height))
  pen.shape([tile.first.foot, heads[0], heads[1], tile.second.foot] + tile.hem, fill)
  pen.stroke(1.7, grout)
  middle = heads[0].toward(tile.second.foot, 0.5)
  pen.line(heads.map(head => head.toward(middle, 0.4)), 1.6, "rgb(255 255 255 / 0.45)")
}

fn paint_thread(pen: Pen, thread: Thread, bleached: Int) {
  pallor = if thread.along <= bleached { 1.0 } else { 0.0 }
  sag = thread.from.toward(thread.to, 0.7) + Point(0, 18)
  pen.bow(thread.from, sag, thread.to, 2, color(0, thread.along, pallor))
}

// Each marker is a ring on its stitch, with a point on the side that it pulls to.
pub fn markers(pen: Pen, game: Game, scene: Scene) {
  for marker in mosaic.markers(game.crab.yarn) {
    center = scene.tiles[marker.along].center()
    if marker.pull is some(way) {
      arrow = [Point(5, -9), Point(22, 0), Point(5, 9)]
      pen.shape(arrow.map(corner => center + corner * F64(way.step)), marker_color)
      pen.stroke(2, grout)
    }

    pen.disc(center, 10, grout)
    pen.ring(center, 6, 4, marker_color)
  }
}

pub fn sparks(pen: Pen, scene: Scene) {
  for i, spark in scene.sparks {
    age = (scene.seconds - spark.born) / spark_seconds
    at = match spark.velocity {
      some(velocity) => spark.start + velocity * age * (2.0 - age)
      none => spark.start.toward(scene.crab(), min(1.0, age * age * (1.5 + 5.0 * scatter(F64(i)))))
    }

    corners = List.filled_by(
      4,
      corner => at + heading(F64(corner) / 4.0 + age + F64(i) * 0.1) * 8.0 * (1.0 - age),
    )
    pen.shape(corners, color(spark.row, i, 0))
  }
}
