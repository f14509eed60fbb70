// What happened in a beat that's worth a sound or a flourish.
import ./rules/game { Game, Outcome }
import ./rules/reef { Fold }

pub type Event =
  | stitched(made: Int)
  | stepped
  | marked
  | buckled(Fold)
  | ripped(ledge: Int)
  | landed
  | took_pearl
  | ended(Outcome)

pub fn between(before: Game, after: Game) -> List<Event> {
  var found = List<Event>()
  if yarn_event(before, after) is some(event) { found.push(event) }
  if before.crab.flight is not none and after.crab.flight is none { found.push(:landed) }
  if after.has_pearl and not before.has_pearl { found.push(:took_pearl) }
  if before.outcome is none and after.outcome is some(outcome) { found.push(:ended(outcome)) }
  found
}

fn yarn_event(before: Game, after: Game) -> Event? {
  ledge = before.crab.spot.ledge
  (was, now) = (before.crab.yarn, after.crab.yarn)
  rows = now.rows_on(ledge)
  if rows > was.rows_on(ledge) { return :buckled(Fold(now, ledge)) }
  if rows < was.rows_on(ledge) { return :ripped(ledge) }
  if now.spare_markers < was.spare_markers { return :marked }
  if now.ball == was.ball or before.crab.flight is not none { return none }
  if now.working_row() is some(row) { :stitched(row.made) } else { :stepped }
}
