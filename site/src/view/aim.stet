// What the view is aimed at. It eases after the crab, so that the view never jumps.
import ../rules/curve { Curve }
import ../rules/game { Game, Plan }
import ../rules/point { Point }
import ./outline { Pose, Span, crab_heights }

// A level's opening is held for this long, unless the crab moves first.
const opening_seconds = 0.7

// How quickly the aim catches up, in shares of the way that's left for each second.
const catch_up_rate = 3.0

// Whatever is this near the focus, to either side, is well inside even a phone's window.
const sure_sight = 220.0

pub data Aim {
  // The point that the view is centered on, as far as its rules allow.
  focus: Point,
  // How far above and below its feet the view keeps room for the crab.
  heights: Span,
  // This is 1 while a level opens on its cool water, and then fades to 0.
  opening: F64 = 0.0,
}

pub fn Aim.new(game: Game) -> Aim {
  heights = crab_heights(0)
  if game.beats > 0 { return Aim { focus: game.position(), heights } }
  Aim { focus: game.level.cool_water, heights, opening: 1.0 }
}

// Moves on by a frame of `seconds`, when the try has been on show for `age` seconds in all.
pub fn Aim.follow(edit self, crab: Pose, game: Game, plans: [Plan], age: F64, seconds: F64) {
  if game.beats == 0 and age < opening_seconds { return }
  share = min(1.0, catch_up_rate * seconds)
  @focus = @focus.toward(interest(crab, game, plans), share)
  @heights += (crab_heights(crab.tilt) - @heights) * share
  @opening -= @opening * share
}

// A crab that stops to aim is shown with its target.
fn interest(crab: Pose, game: Game, plans: [Plan]) -> Point {
  feet = crab.feet
  if crab.is_moving { return feet }
  tug: read Plan? = plans.first_where(plan => plan.flight.move == :tug)
  end = tug?.flight.path.last() else feet
  var x = feet.toward(end, 0.5).x

  // At a pin, the ghost comes before any fling but a gold one.
  is_pacing = tug?.verdict != :safe and game.crab.is_at_an_end(game.reef)
  if is_pacing and game.crab.hint(game.reef) is some(hint) {
    x = in_sight_of(game.reef.shape(hint), x)
  }

  Point(x.clamp(feet.x - sure_sight, feet.x + sure_sight), feet.y)
}

// The nearest focus to `x` that shows all of a ghost, or its middle if it's too wide to be sure.
fn in_sight_of(ghost: Curve, x: F64) -> F64 {
  across = ghost.points.map(point => point.x).sorted()
  (left, right) = (across[0], across[across.size - 1])
  (middle, slack) = ((left + right) / 2.0, max(0.0, sure_sight - (right - left) / 2.0))
  x.clamp(middle - slack, middle + slack)
}
