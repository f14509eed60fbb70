// The crab, which is drawn facing right with its feet at the origin, and its ball of yarn.
// view/outline.stet has its outline, to keep it in sight.
import ../rules/game { Game }
import ../rules/point { Point }
import ../scatter { heading }
import ../scene { Scene }
import ./pen { Pen }

const ink = "#2a0f2e"

table Coat | shell: Str | light: Str | limbs: Str {
  bright   | "#ff5a3c"  | "#ff9b70"  | "#f0482f"
  bleached | "#f3f0ea"  | "#ffffff"  | "#d9d5d0"
}

pub fn paint(pen: Pen, game: Game, scene: Scene) {
  coat = if game.outcome == :bleached { Coat.bleached } else { Coat.bright }
  stride = if scene.is_moving() { scene.seconds * 34.0 } else { 0.0 }
  yarn = game.crab.yarn
  pen.place(scene.crab(), turn: scene.tilt, stretch: Point(F64(game.crab.facing.step), 1))
  legs(pen, coat, stride)
  pen.place(Point(0, (scene.seconds * 3.0).sin() * 0.8 + stride.sin() * 0.7))
  ball(pen, F64(yarn.ball) / F64(yarn.length), F64(yarn.ball) * 0.5)
  hook(pen, coat, (stride * 0.8).sin() * 0.45)
  claw(pen, coat)
  body(pen, coat)
  face(
    pen,
    coat,
    is_blinking: scene.seconds.floor_mod(3.7) > 3.55,
    is_worried: game.is_close_call(),
  )
  pen.restore()
  pen.restore()
}

fn limb(pen: Pen, coat: Coat, joints: [Point]) {
  pen.line(joints, 5.5, ink)
  pen.stroke(3, coat.limbs)
}

fn legs(pen: Pen, coat: Coat, stride: F64) {
  for side in [-1.0, 1.0] {
    for leg in [2.0, 1.0, 0.0] {
      phase = stride + leg * 2.1 + side
      lift = if stride == 0.0 { 0.0 } else { max(0.0, phase.sin()) * 4.0 }
      knee = Point(side * (11.0 + leg * 5.0), -10.0 - leg * 2.0 - lift)
      limb(pen, coat, [
        Point(side * 6.0, -14),
        knee,
        Point(knee.x + side * 2.0 - phase.cos() * 2.0, -2.0 - lift),
      ])
    }
  }
}

fn body(pen: Pen, coat: Coat) {
  pen.oval(Point(0, -19), Point(17, 11.5), coat.shell)
  pen.stroke(1.8, ink)
  pen.oval(Point(-5, -24), Point(7, 3), coat.light)
}

fn face(pen: Pen, coat: Coat, is_blinking: Bool = false, is_worried: Bool = false) {
  for x in [-1.0, 10.0] {
    eye = Point(x, -37)
    limb(pen, coat, [Point(x - 1.0, -30), eye])
    pen.oval(eye, Point(4.8, if is_blinking { 1.2 } else { 5.2 }), "white")
    pen.stroke(1.4, ink)

    // A worried crab looks back at the bleach.
    if not is_blinking {
      pen.disc(eye + Point(if is_worried { -1.8 } else { 1.4 }, 0), 2.3, ink)
    }
  }

  pen.bow(Point(1, -18), Point(5, if is_worried { -22.0 } else { -12.5 }), Point(10, -18), 1.7, ink)
}

fn hook(pen: Pen, coat: Coat, swing: F64) {
  limb(pen, coat, [Point(12, -18), Point(23, -20)])
  pen.place(Point(24, -21), turn: 0.5 + swing)
  pen.line([Point(0, 0), Point(0, -24), Point(2.5, -28), Point(6, -26), Point(6, -21)], 5.5, ink)
  pen.stroke(3, "#e8f1ff")
  pen.oval(Point(0, -2), Point(4.5, 6.5), coat.shell)
  pen.stroke(1.6, ink)
  pen.restore()
}

fn claw(pen: Pen, coat: Coat) {
  limb(pen, coat, [Point(-12, -18), Point(-22, -21), Point(-23, -26)])
  pen.ring(Point(-23, -33), 5.5, 7.5, ink, from: -0.06, to: 0.56)
  pen.stroke(4.5, coat.shell)
}

// The ball's area is in proportion to the yarn that's left on it.
fn ball(pen: Pen, share_left: F64, turn: F64) {
  if share_left == 0.0 { return }
  radius = 15.0 * share_left.sqrt()
  center = Point(-23, -33.0 - radius)
  pen.bow(center, Point(-44, -14), Point(-14, -3), 1.8, "#ff8fc0")
  pen.place(center, turn: turn)
  pen.disc(Point {}, radius, "#ff4f9a")
  pen.stroke(1.6, ink)
  for wrap, color in ["#ffd23f", "#ffb3d4", "#3fe0c0", "#ffb3d4", "#b68cff"] {
    (across, spread) = (F64(wrap / 3) * 0.36, 0.13 + F64(wrap % 3) * 0.065)
    (from, to) =
      (heading(across - spread) * radius * 0.88, heading(across + spread) * radius * 0.88)
    pen.bow(from, from.toward(to, 0.5) - heading(across) * radius * 0.35, to, radius / 7.0, color)
  }

  pen.restore()
}
