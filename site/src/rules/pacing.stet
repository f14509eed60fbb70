// The proof that pacing makes a fold, and that the player is shown it all the way across.
import ./crab { Crab }
import ./point { Way }
import ./reef { Fold, Reef, Spot }
import ./yarn { row_size }

// A crab with enough yarn sets off from a pin, and then takes any steps at all, forward or back.
// Where a step is none, it tries a marker. Between the pins it's always shown the ledge's next row,
// and the ground doesn't change. At the far pin, the fold that it was last shown forms.
pub fn a_pass_makes_the_fold_that_it_shows(
  take crab: Crab,
  reef: Reef,
  ledge: Int,
  way: Way,
  steps: [Way?],
) -> Bool {
  proved require crab.flight is none and reef.is_fabric(ledge)
  proved require reef.step_start(crab.yarn, crab.spot, way)
    == reef.end(crab.yarn, ledge, way.opposite())
  claim result

  ground = Fold(crab.yarn, ledge)
  rows = ground.rows + 1
  stitches = row_size(reef.ledges[ledge].span, rows)
  ball = crab.yarn.ball
  if ball < stitches { return true }
  crab.walk(reef, way)
  prove crab.yarn.working_row() is some(row) and row.number == rows and row.stitches == stitches
  var made = 1
  for step_or_mark in steps {
    invariant 1 <= made < stitches and crab.flight is none and crab.yarn.ball == ball - made
    invariant Fold(crab.yarn, ledge) == ground
    invariant crab.yarn.working_row() is some(row)
      and (row.ledge, row.number, row.way, row.stitches, row.made)
        == (ledge, rows, way, stitches, made)
    invariant crab.spot == Spot { ledge, at: if way == :right { made } else { stitches - made } }

    shown = crab.hint(reef) else return false
    if (shown.ledge, shown.rows) != (ledge, rows) or Fold(crab.yarn, ledge) != ground {
      return false
    }

    step = step_or_mark else {
      crab.mark(reef)
      continue
    }

    crab.walk(reef, step)
    made += if step == way { 1 } else { -1 }
    if crab.yarn.ball != ball - made { return false }
    if made == 0 { return Fold(crab.yarn, ledge) == ground }
    if made == stitches {
      return Fold(crab.yarn, ledge) == shown and crab.spot == reef.end(crab.yarn, ledge, way)
    }
  }

  crab.hint(reef) is some(shown) and (shown.ledge, shown.rows) == (ledge, rows)
}
