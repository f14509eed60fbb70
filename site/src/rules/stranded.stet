// The proof that a try which ends for lack of yarn had nothing left in it.
import ./crab { Crab }
import ./game { Command }
import ./reef { Reef }
import ./same_steps { after_command }

// Whatever a stranded crab is told, and for however long, it can only turn on the spot.
pub fn a_stranded_crab_gets_nowhere(start: Crab, reef: Reef, commands: [Command]) -> Crab {
  claim result.spot == start.spot and identical(result.flight, start.flight)
  claim identical(result.yarn, start.yarn)

  if not start.is_stranded(reef) { return start }
  turned = after_command(start, reef, :walk(start.facing.opposite()))
  prove turned.spot == start.spot and identical(turned.yarn, start.yarn)
  prove turned.facing == start.facing.opposite() and turned.flown == start.flown
  var crab = copy start
  for command in commands {
    invariant identical(crab, start) or identical(crab, turned)

    crab = after_command(crab, reef, command)
  }

  crab
}
