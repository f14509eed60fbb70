// What's about to happen: the fold that the next row will make, and where each move would lead.
import browser
import ../rules/flight { Flight, Move }
import ../rules/game { Game, Plan, Verdict }
import ../rules/point { Point }
import ../scene { Scene }
import ../view/camera { Camera }
import ./pen { Pen }
import ./stitches

const ghost_edge = "rgb(36 18 63 / 0.85)"

// The water that the next fold will fill. This goes behind the tiles, or they'd look bleached.
pub fn haze(pen: Pen, game: Game) {
  hint = game.crab.hint(game.reef) else return
  pen.shape(game.reef.shape(hint).points, "rgb(255 255 255 / 0.12)")
}

// A ghost of the fold, with a bead for each stitch that lights up as the stitch is made. It can
// cross any tiles, so it goes in front of them, and has a dark edge to set it off.
pub fn fold(pen: Pen, game: Game) {
  hint = game.crab.hint(game.reef) else return
  ghost = game.reef.shape(hint)
  pen.line(ghost.points, 8, ghost_edge)
  pen.line(ghost.points, 1.2, "rgb(255 255 255 / 0.5)")
  working = game.crab.yarn.working_row()
  for i in 0..ghost.segments() {
    bead = ghost.points[i].toward(ghost.points[i + 1], 0.5)
    order = if working?.way == :left { ghost.segments() - 1 - i } else { i }
    if order < (working?.made else 0) {
      pen.disc(bead, 6.5, ghost_edge)
      pen.disc(bead, 4.8, "white")
      pen.disc(bead, 3.6, stitches.color(hint.rows, i, 0))
    } else {
      pen.disc(bead, 2.3, "rgb(255 255 255 / 0.9)")
    }
  }
}

table key_name(move: Move) -> Str {
  :hook => "↑ Hook"
  :drop => "↓ Drop"
  :tug  => "Tug"
}

table color_of(verdict: Verdict) -> Str {
  :safe    => "#ffe680"
  :unsafe  => "#ff5d73"
  :refused => "#b4b4b4"
}

// A dotted path, in the color of its verdict. The long ones fade while the crab walks.
pub fn flight(pen: Pen, plan: Plan, scene: Scene, camera: Camera) {
  move = plan.flight.move
  is_faint = move != :hook and scene.is_moving()
  pen.context.global_alpha = if is_faint { 0.4 } else { 1.0 }
  (color, zoom) = (color_of(plan.verdict), camera.label_zoom())
  for point in plan.flight.path { pen.disc(point, 2.6, color) }
  if plan.verdict == :refused {
    center = camera.slid_into_view(price_center(plan.flight), 104.0 * zoom)
    tag(pen, center, zoom, 90, price(plan.flight), color)
  } else if plan.verdict == :safe and not is_faint and plan.flight.path.last() is some(end) {
    pen.ring(end, 10.0 + 2.0 * (scene.seconds * 6.0).sin(), 2.5, color)
    center = end + Point(0, if move == :hook { -46.0 } else { 30.0 }) * zoom
    tag(pen, center, zoom, 22, key_name(move), color)
  }

  pen.context.global_alpha = 1
}

// What a refused move's label says, and its button's name too.
pub fn needs_stitches(refused: Flight) -> Text {
  "needs {refused.cost().with_noun("stitch", "stitches")}"
}

fn price(refused: Flight) -> Text { "{key_name(refused.move)} {needs_stitches(refused)}" }

// A path may end far out of sight, so its price goes just clear of the crab, whichever way up that
// is.
fn price_center(refused: Flight) -> Point {
  match refused.move {
    :hook => refused.path[0] - Point(0, 70)
    :drop => refused.path[0] + Point(0, 70)
    :tug => refused.path[min(refused.cost(), 12)] + Point(0, 30)
  }
}

fn tag(pen: Pen, center: Point, zoom: F64, half_width: F64, words: Str, color: Str) {
  pen.place(center, stretch: Point(zoom, zoom))
  pen.line([Point(-half_width, 0), Point(half_width, 0)], 22, color)
  pen.context.font = "bold 13px system-ui, sans-serif"
  pen.context.text_align = :center
  pen.context.fill_style = "#24123f"
  pen.context.fill_text(words, 0, 4.5)
  pen.restore()
}
