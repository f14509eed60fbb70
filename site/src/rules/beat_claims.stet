// What `Game.beat` claims, as rules about a game before a beat and after it.
part of game

// The clock starts with the first move, and then never misses a beat.
spec fn clock_misses_no_beat(before: Game, command: Command, after: Game) -> Bool {
  is_waiting = before.beats == 0 and command == :rest
  before.outcome is not none or after.beats == if is_waiting { 0 } else { before.beats + 1 }
}

// The crab once it has done the command, and before any flight has carried it on.
spec fn commanded(before: Game, command: Command) -> Crab {
  after_command(before.crab, before.reef, command)
}

spec fn tugs(before: Game, command: Command) -> Bool {
  command == :launch(:tug) and before.outcome is none and before.crab.can_make(before.reef, :tug)
}

// Until the try ends, the crab does just what it would in a sea with no clock, bleach or hazards.
spec fn crab_does_as_told(before: Game, command: Command, after: Game) -> Bool {
  crab = commanded(before, command)
  after.outcome is not none
    or identical(after.crab, after_flying(crab, crab.flight?.move.pace else 1))
}

// With an empty ball, the crab stays where it is unless it unpicks a stitch or tugs.
spec fn empty_ball_gets_nowhere(before: Game, command: Command, after: Game) -> Bool {
  (was, now) = (before.crab, after.crab)
  if was.yarn.ball != 0 or was.flight is not none or tugs(before, command) { return true }
  is_unchanged = now.spot == was.spot and identical(now.yarn, was.yarn)
  now.flight is none and match command {
    :walk(_) => is_unchanged or now.yarn.ball == 1
    // A marker costs no yarn, so one can still go on, and that changes the strand.
    :mark => now.spot == was.spot and now.yarn.ball == 0
    :rest | :launch(_) => is_unchanged
  }
}

// The folds are those that the command leaves, even if the try then ends.
spec fn folds_follow_the_command(before: Game, command: Command, after: Game) -> Bool {
  yarn = commanded(before, command).yarn
  before.outcome is not none
    or every ledge: Int { Fold(after.crab.yarn, ledge) == Fold(yarn, ledge) }
}

// No fold forms but the one that was hinted at before the beat, lean included.
spec fn new_fold_was_hinted_at(before: Game, after: Game) -> Bool {
  every ledge: Int {
    (was, now) = (Fold(before.crab.yarn, ledge), Fold(after.crab.yarn, ledge))
    now == was or now.rows < was.rows or before.crab.hint(before.reef) == now
  }
}

// Only a tug takes rows away. It always does, and only from the ledge underfoot.
spec fn only_a_tug_takes_rows(before: Game, command: Command, after: Game) -> Bool {
  every ledge: Int {
    has_fewer = after.crab.yarn.rows_on(ledge) < before.crab.yarn.rows_on(ledge)
    has_fewer == (tugs(before, command) and ledge == before.crab.spot.ledge)
  }
}

// The strand only changes at its end, so a stitch that's still in the reef keeps its place.
spec fn stitches_keep_their_places(before: Game, command: Command, after: Game) -> Bool {
  pieces = min(before.crab.yarn.strand.size, commanded(before, command).yarn.strand.size)
  before.outcome is not none or every i in 0..pieces - 1 {
    identical(after.crab.yarn.strand.get(i), before.crab.yarn.strand.get(i))
  }
}

// The bleach keeps its place too, unless that's ripped out or unpicked. It goes on from there at
// its speed, if the try has begun and nothing else has ended it.
spec fn bleach_creeps_at_its_speed(before: Game, command: Command, after: Game) -> Bool {
  if before.outcome is not none { return true }
  yarn = commanded(before, command).yarn
  kept = min(before.bleach, (yarn.length - yarn.ball) * beats_per_second)
  if after.beats > 0 and after.outcome is none | some(:bleached) | some(:stranded) {
    after.bleach == min(kept + after.bleach_speed(), after.crab.yarn.in_reef() * beats_per_second)
  } else {
    after.bleach == kept
  }
}

// No beat is played before the first move, or once the try has ended.
spec fn is_played(before: Game, after: Game) -> Bool { before.outcome is none and after.beats > 0 }

// A level is finished just when the crab gets to the cool water.
spec fn cooled_just_at_the_water(before: Game, after: Game) -> Bool {
  if not is_played(before, after) { return true }
  is_at_the_water = after.position().distance_to(after.level.cool_water) < cool_water_radius
  (after.outcome == :cooled) == is_at_the_water
}

// Short of the cool water, the crab is stung just when it's at an urchin or a jellyfish.
spec fn stung_just_at_a_stinger(before: Game, after: Game) -> Bool {
  if not is_played(before, after) or after.outcome == :cooled { return true }
  (after.outcome == :stung) == after.is_at_a_stinger()
}

// A stranded crab's try ends on that very beat, and for lack of yarn if nothing else has ended it.
spec fn stranded_crab_ends_the_try(before: Game, after: Game) -> Bool {
  if not is_played(before, after) { return true }
  is_stranded = after.crab.is_stranded(after.reef)
  (after.outcome is not none or not is_stranded)
    and (after.outcome != :stranded or (is_stranded and after.lead() > 0))
}
