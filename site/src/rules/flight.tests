import ../helpers/tries { played }
import ../scatter { heading }
import ./level { Leg, Level }
import ./levels { binding_off, pincushion }
import ./yarn { row_size }

// A strand for each fold that has this lean, with the ledge that it's on. The routes only make a
// few of those that a level's yarn allows.
fn every_fold(level: Level, lean: Int) -> List<(Int, Yarn)> {
  var found = List<(Int, Yarn)>()
  for i, ledge in level.ledges {
    var yarn = Yarn(level.yarn)
    while ledge.ground != :rock and yarn.ball >= row_size(ledge.span, yarn.rows_on(i) + 1) {
      yarn.begin_row(i, ledge.span, :right)
      while yarn.working_row() is not none {
        if yarn.next_pull()?.step == (lean - yarn.lean_of(i)).sign() { yarn.mark() }
        yarn.crochet()
      }

      if yarn.lean_of(i) == lean { found.push((i, yarn)) }
    }
  }

  found
}

// The first ledge whose top a plumb line meets. It shares no geometry with the flights.
fn ledge_under(reef: Reef, yarn: Yarn, point: Point) -> Int? {
  var met = List<(Int, F64)>()
  for ledge in 0..reef.ledges.size {
    corners = reef.surface(yarn, ledge).points
    for i in 1..corners.size {
      (left, right) = (corners[i - 1], corners[i])
      share = (point.x - left.x) / (right.x - left.x)
      fall = left.y + share * (right.y - left.y) - point.y

      // Each stitch overlaps its neighbors by a hundredth.
      if left.x < right.x and -0.01 <= share <= 1.01 and fall > 0.000001 { met.push((ledge, fall)) }
    }
  }

  met.min_by(((_, fall)) => fall)?.0
}

test "from every spot, a drop goes to the first ledge below, unless that's the crab's own" {
  set_time_limit(120s)
  level = levels.all[each(0..levels.all.size)]
  sea = Reef(level.ledges, level.yarn)
  for (_, yarn) in every_fold(level, each(-3..=3)) {
    for ledge in 0..level.ledges.size {
      for spot in sea.spots(yarn, ledge) {
        below = ledge_under(sea, yarn, sea.point(yarn, spot))
        expect drop(sea, yarn, spot)?.landing?.ledge == if below == ledge { none } else { below }
      }
    }
  }
}

// The ledge that a drop would land on, after these legs of a level.
fn dropped_to(level: Level, legs: [Leg]) -> Int? {
  game = played(level, legs)
  game.crab.plan(game.reef, :drop)?.landing?.ledge
}

test "a drop lands on a ledge that's less than a pixel below" {
  // Eleven rows of stairs reach through the curl's cord, which is 220 above the next rock down.
  expect dropped_to(binding_off(), [:right(2), :pace(11), :left(39)]) == 5
  expect dropped_to(pincushion(), [:right(2), :pace(8), :right(3)]) == 0
}

test "a drop lands on the nearer of two ledges that are within a stitch of each other" {
  // The hump grows through a rock. The crab hangs 8 above that, and the hump goes on just below.
  to_the_hump: List<Leg> = [:right(2), :pace(5), :left(12), :right(1), :make(:tug), :left(2)]
  expect dropped_to(binding_off(), to_the_hump + [Leg.pace(12), :right(22)]) == 4
}

// This gives a point and not a spot, since a pin is a spot on both of the ledges that it joins.
fn landing_point(reef: Reef, yarn: Yarn, from: Point, to: Point) -> Point? {
  reef.point(yarn, try reef.landing(yarn, from, to))
}

test "in any direction, a stitch of flight lands where the first of its parts to land does" {
  set_time_limit(120s)
  level = levels.all[each(0..levels.all.size)]
  sea = Reef(level.ledges, level.yarn)
  for (ledge, yarn) in every_fold(level, each(-3..=3)) {
    for spot in sea.spots(yarn, ledge) {
      // The odd shares keep the joints between the parts off the ground itself.
      along = heading(F64(spot.at) * 0.382 + 0.1) * stitch_length
      joints = [-0.45, -0.2, 0.05, 0.3, 0.55].map(share => sea.point(yarn, spot) + along * share)
      parts = List.filled_by(4, i => landing_point(sea, yarn, joints[i], joints[i + 1]))
      expect landing_point(sea, yarn, joints[0], joints[4])
        == parts.filter_map(part => part).first()
    }
  }
}
