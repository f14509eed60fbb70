// What a level is made of. The sea is 1280 wide, and its floor is at y = 630.
import ./flight { Move }
import ./hazards { Jellyfish, Sunbeam }
import ./ledge { Ledge }
import ./point { Point }

// Part of a way through a level. Walks count steps, `pace` counts rows, and `wait` counts beats.
pub type Leg = left(Int) | right(Int) | pace(Int) | make(Move) | mark | wait(Int)

pub data Level {
  name: Text,
  tip: Text,
  yarn: Size,
  // How many stitches the bleach takes in a second.
  bleach_speed: Size,
  // How many steps along the first ledge the crab has come before the level starts.
  head_start: Size,
  ledges: List<Ledge>,
  urchins: List<Point> = [],
  jellyfish: List<Jellyfish> = [],
  sunbeams: List<Sunbeam> = [],
  pearl: Point,
  cool_water: Point,
  // One way to finish the level with its pearl.
  route: List<Leg>,
}

// How far up the sea goes. Most levels fit on one screen, whose top is at y = 90.
pub fn Level.top(self) -> F64 {
  if @cool_water.y > 90.0 { 90.0 } else { @cool_water.y - 120.0 }
}
