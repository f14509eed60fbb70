// The proof that pacing makes a fold, and that the player is shown it all the way across.
import ./crab { Crab }
import ./point { Way }
import ./reef { Fold, Reef, Spot }
import ./yarn { Row, row_size }

// A crab with enough yarn sets off from a pin, and then takes any steps at all, forward or back.
// Between the pins it's always shown the ledge's next fold, which forms when it gets to the far
// pin.
pub fn a_pass_makes_the_fold_that_it_shows(
  take crab: Crab,
  reef: Reef,
  ledge: Int,
  way: Way,
  steps: [Way],
) -> Bool {
  proved require crab.flight is none and reef.is_fabric(ledge)
  proved require reef.step_start(crab.yarn, crab.spot, way)
    == reef.end(crab.yarn, ledge, way.opposite())
  claim result

  next = Fold { ledge, rows: crab.yarn.rows_on(ledge) + 1, lean: crab.yarn.lean_of(ledge) }
  stitches = row_size(reef.ledges[ledge].span, next.rows)
  ball = crab.yarn.ball
  if ball < stitches { return true }
  crab.walk(reef, way)
  prove crab.yarn.working_row() is some(row)
    and row.number == next.rows
    and row.stitches == stitches
  var made = 1
  for step in steps {
    invariant 1 <= made < stitches and crab.flight is none and crab.yarn.ball == ball - made
    invariant crab.yarn.rows_on(ledge) == next.rows - 1
    invariant crab.yarn.working_row() == Row { ledge, number: next.rows, way, stitches, made }
    invariant crab.spot == Spot { ledge, at: if way == :right { made } else { stitches - made } }

    if crab.hint(reef) != next or crab.yarn.rows_on(ledge) != next.rows - 1 { return false }
    crab.walk(reef, step)
    made += if step == way { 1 } else { -1 }
    if crab.yarn.ball != ball - made { return false }
    if made == 0 { return crab.yarn.rows_on(ledge) == next.rows - 1 }
    if made == stitches {
      return crab.yarn.rows_on(ledge) == next.rows and crab.spot == reef.end(crab.yarn, ledge, way)
    }
  }

  crab.hint(reef) == next
}
