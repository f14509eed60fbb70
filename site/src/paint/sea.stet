// The water and the far-off reef, none of which the crab can touch, and the cool water that it can.
import browser
import ../rules/game { cool_water_radius }
import ../rules/point { Point }
import ../scatter { heading, scatter }
import ../view/camera { Camera }
import ./pen { Pen }

// The water is hot and red at the bottom, and turns blue toward the cool.
pub fn backdrop(pen: Pen, camera: Camera, cool: Point, seconds: F64) {
  water = pen.context.create_linear_gradient(0, min(cool.y - 200.0, 0.0), 0, 760)
  water.add_color_stop(0, "#0a4f73")
  water.add_color_stop(0.45, "#14305e")
  water.add_color_stop(0.78, "#37205a")
  water.add_color_stop(1, "#7a2450")
  pen.context.fill_style = water
  pen.context.fill_rect(camera.corner.x, camera.corner.y, camera.size().x, camera.size().y)
  pen.glow(cool, 420, "40 220 230", 0.4)
  for i in 0..9 {
    far_coral(pen, F64(i) + cool.x, F64(i) * 200.0 - 160.0, seconds)
  }

  for i in 0..14 { fish(pen, F64(i), seconds) }
  for i in 0..26 { bubble(pen, F64(i), seconds) }
}

// A ruffled head of coral in the distance, in rings like the crab's own rows.
fn far_coral(pen: Pen, seed: F64, x: F64, seconds: F64) {
  (foot, size) = (Point(x + scatter(seed) * 90.0, 730), 110.0 + scatter(seed + 0.3) * 190.0)
  for ring in [1.0, 0.76, 0.52] {
    edge = List.filled_by(61, i => {
      turns = 0.5 + F64(i) / 120.0
      ruffle = 1.0 + 0.09 * ring * (turns * 88.0 + seed + (seconds * 0.5 + seed).sin() * 0.5).sin()
      out = heading(turns) * size * ring * ruffle
      foot + Point(out.x * 0.7, out.y)
    })

    pen.shape(edge, "rgb(20 12 58 / 0.15)")
  }
}

fn fish(pen: Pen, seed: F64, seconds: F64) {
  school = seed.floor_mod(2.0)
  x = (seconds * (16.0 + school * 9.0) + school * 800.0 + 420.0 + scatter(seed) * 150.0).floor_mod(
    1900.0
  ) - 300.0
  at = Point(x, 130.0 + school * 110.0 + scatter(seed + 0.5) * 70.0 + (seconds + seed).sin() * 4.0)
  outline = [
    Point(9, 0), Point(2, -4), Point(-6, 0), Point(-11, -4), Point(-11, 4), Point(-6, 0),
    Point(2, 4),
  ]
  pen.shape(outline.map(point => at + point), "rgb(130 210 240 / 0.17)")
}

fn bubble(pen: Pen, seed: F64, seconds: F64) {
  risen = (scatter(seed + 0.2) * 1300.0 + seconds * (14.0 + seed)).floor_mod(1300.0)
  at = Point(scatter(seed + 0.7) * 1400.0 - 60.0 + (seconds + seed).sin() * 6.0, 720.0 - risen)
  pen.ring(at, 1.5 + scatter(seed) * 3.0, 1, "rgb(200 235 255 / 0.22)")
}

// The dunes that the rocks stand in, which go on as far as the window does.
pub fn floor(pen: Pen, camera: Camera) {
  far = camera.corner + camera.size()
  dunes = List.filled_by(41, i => {
    x = camera.corner.x + camera.size().x * F64(i) / 40.0
    Point(x, 638.0 + 7.0 * (x / 130.0).sin() + 4.0 * (x / 53.0).sin())
  })

  bottom = max(far.y, 700.0)
  pen.shape(dunes + [Point(far.x, bottom), Point(camera.corner.x, bottom)], "#1d1034")
  pen.line(dunes, 3, "rgb(255 120 110 / 0.3)")
}

// A slow whirl of icy tiles.
pub fn cool_water(pen: Pen, center: Point, seconds: F64) {
  pen.glow(center, 110, "110 255 245", 0.7)
  for ring, color in ["#eaffff", "#9ff8f4", "#4fe0ee", "#2db4f0"] {
    radius = cool_water_radius * F64(ring + 1) / 4.0 - 2.0
    tiles = 5 * (ring + 1)
    for tile in 0..tiles {
      from = F64(tile) / F64(tiles) + seconds * 0.22 / F64(ring + 1)
      pen.ring(center, radius, 6.5, color, from: from, to: from + 0.36 / F64(tiles))
    }
  }
}

pub fn pearl(pen: Pen, place: Point, seconds: F64) {
  center = place + Point(0, 3.0 * (seconds * 2.0).sin())
  pen.glow(center, 40, "255 225 245", 0.55)
  pen.ring(center, 17, 1.3, "rgb(255 255 255 / 0.55)")
  pen.disc(center, 10, "#e3bfe6")
  pen.disc(center + Point(-1.2, -1.4), 8, "#fdeff8")
  pen.disc(center + Point(-3.5, -3.5), 2.6, "white")
}
