// The proof that the same steps and marks always make the same folds. It compares two tries whose
// crabs are alike, though their clocks, their bleach and their hazards may all differ.
import ./crab { Crab }
import ./game { Command, Game }
import ./reef { Fold, Reef }

// These two work out what a beat does to a crab from the crab and the reef alone, and `Game.beat`
// claims to agree with them.
pub fn after_command(take crab: Crab, reef: Reef, command: Command) -> Crab {
  if command is :walk(way) { crab.walk(reef, way) }
  if command is :launch(move) { crab.launch(reef, move) }
  if command == :mark { crab.mark(reef) }
  crab
}

pub fn after_flying(take crab: Crab, stitches: Int) -> Crab {
  for _ in 0..stitches { crab.fly() }
  crab
}

spec fn are_in_step(one: Game, other: Game) -> Bool {
  one.outcome is none
    and other.outcome is none
    and identical(one.crab, other.crab)
    and identical(one.reef, other.reef)
}

spec fn have_same_folds(one: Game, other: Game) -> Bool {
  identical(one.reef, other.reef)
    and every ledge: Int { Fold(one.crab.yarn, ledge) == Fold(other.crab.yarn, ledge) }
}

// Any command, on the ground or in flight, leaves the two tries with the same folds. The crabs stay
// alike too, unless something ends a try, as a jellyfish can partway through a beat.
pub fn same_step_makes_same_fold(
  take one: Game,
  take other: Game,
  command: Command,
) -> ProofOnly<Bool> {
  proved require are_in_step(one, other)
  claim result

  one.beat(command)
  other.beat(command)
  has_ended = one.outcome is not none or other.outcome is not none
  proof_only(have_same_folds(one, other) and (has_ended or are_in_step(one, other)))
}

// The same goes for a whole try, however long one of the crabs stands still before each step.
pub fn pauses_change_no_fold(
  take hurried: Game,
  take slow: Game,
  steps: [(Size, Command)],
) -> ProofOnly<Bool> {
  proved require are_in_step(hurried, slow)
  claim result

  for (pause, command) in steps {
    invariant are_in_step(hurried, slow)

    for _ in 0..pause {
      invariant identical(slow.crab, hurried.crab) and identical(slow.reef, hurried.reef)

      if slow.crab.flight is none { slow.beat(:rest) }
    }

    if slow.outcome is not none { break }
    hurried.beat(command)
    slow.beat(command)
    if hurried.outcome is not none or slow.outcome is not none { break }
  }

  proof_only(have_same_folds(hurried, slow))
}
