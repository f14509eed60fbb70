// Urchins, jellyfish and sunbeams.
import browser
import ../rules/game { Game }
import ../rules/hazards { Sunbeam }
import ../rules/point { Point }
import ../scatter { heading, scatter }
import ../scene { Scene }
import ./pen { Pen }

pub fn stingers(pen: Pen, game: Game, scene: Scene) {
  for center in game.level.urchins { urchin(pen, center, scene.seconds) }
  is_running = game.beats > 0 and game.outcome is none
  beats = F64(game.beats) - if is_running { 1.0 - scene.beat_share() } else { 0.0 }
  for jelly in game.level.jellyfish { jellyfish(pen, jelly.position(beats), scene.seconds) }
}

fn urchin(pen: Pen, center: Point, seconds: F64) {
  for i in 0..22 {
    out = heading(F64(i) / 22.0 + 0.006 * (seconds * 2.0 + F64(i)).sin())
    (side, length) = (out.upright() * 4.5, if i % 2 == 0 { 28.0 } else { 22.0 })
    pen.shape(
      [center + side, center + out * length, center - side],
      if i % 2 == 0 { "#e05cff" } else { "#9a3fe0" },
    )
  }

  pen.disc(center, 13, "#220a38")
  for side in [-1.0, 1.0] {
    pen.line([center + Point(side * 3.0, 0), center + Point(side * 7.0, -2.5)], 2.6, "#ffe680")
  }
}

fn jellyfish(pen: Pen, center: Point, seconds: F64) {
  pulse = 0.08 * (seconds * 4.0).sin()
  pen.glow(center, 60, "190 255 110", 0.35)
  pen.place(center, stretch: Point(1.0 + pulse, 1.0 - pulse))
  for x in [-15.0, -7.5, 0.0, 7.5, 15.0] {
    tentacle =
      List.filled_by(8, i => Point(x + 3.0 * (F64(i) - seconds * 5.0 + x).sin(), F64(i) * 4.0))
    pen.line(tentacle, 2, "rgb(215 255 160 / 0.8)")
  }

  for pane in 0..5 {
    rim = List.filled_by(4, i => heading(0.5 + F64(pane * 3 + i) / 30.0) * 24.0)
    pen.shape(rim + [Point(0, 3)], if pane % 2 == 0 { "#a6f05a" } else { "#d9ffa0" })
    pen.stroke(1.5, "#1f4a3c")
  }

  pen.restore()
}

// The light stops where the rules say that the shade begins.
pub fn sunbeam(pen: Pen, game: Game, beam: Sunbeam, top: F64, seconds: F64) {
  width = beam.right - beam.left
  lit = List.filled_by(41, i => {
    x = beam.left + width * F64(i) / 40.0
    Point(x, game.reef.skyline(game.crab.yarn, x))
  })

  light = pen.context.create_linear_gradient(0, top, 0, max(lit[0].y, lit[40].y))
  light.add_color_stop(0, "rgb(255 190 40 / 0.3)")
  light.add_color_stop(1, "rgb(255 160 0 / 0.75)")
  pen.context.global_composite_operation = :lighter
  pen.follow([Point(beam.left, top)] + lit + [Point(beam.right, top)])
  pen.context.fill_style = light
  pen.context.fill()
  for i in 2..39 by 3 {
    shimmer = 0.05 + 0.05 * (seconds * 1.5 + F64(i) * 1.3).sin()
    pen.line(
      [Point(lit[i].x, top), lit[i]],
      width * scatter(F64(i)) / 14.0,
      "rgb(255 230 150 / {shimmer})",
    )
  }

  pen.context.global_composite_operation = :source_over
}
