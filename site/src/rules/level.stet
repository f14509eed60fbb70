// What a level is made of. The sea is 1280 wide, and its floor is at y = 630.
import ./flight { Move }
import ./hazards { Jellyfish, Sunbeam }
import ./ledge { Ledge }
import ./point { Point }

// Part of a way through a level. Walks count steps, `pace` counts rows, and `wait` counts beats.
pub type Leg = left(Int) | right(Int) | pace(Int) | make(Move) | mark | wait(Int)

// How many stitches shorter a tight ball is, wherever the level can spare them.
pub const full_cut = 30
pub type Cut = Int where 1 <= it <= full_cut

pub data Level {
  name: Text,
  tip: Text,
  yarn: Size,
  tight_cut: Cut = full_cut,
  // How many stitches the bleach takes in a second.
  bleach_speed: Size,
  // How many steps along the first ledge the crab has come before the level starts.
  head_start: Size,
  ledges: List<Ledge>,
  urchins: List<Point> = [],
  jellyfish: List<Jellyfish> = [],
  sunbeams: List<Sunbeam> = [],
  pearl: Point,
  cool_water: Point,
  // One way to finish the level with its pearl.
  route: List<Leg>,
  // A way to do that on a tight ball, if the usual one takes too much yarn.
  tight_route: List<Leg>? = none,
}

pub fn Level.yarn_for(self, is_tight: Bool) -> Int {
  claim result == if is_tight { @yarn - @tight_cut } else { @yarn }

  @yarn - if is_tight { @tight_cut } else { 0 }
}

pub fn Level.route_for(self, is_tight: Bool) -> [Leg] {
  if is_tight and @tight_route is some(legs) { legs } else { @route }
}

// How far up the sea goes. Most levels fit on one screen, whose top is at y = 90.
pub fn Level.top(self) -> F64 {
  if @cool_water.y > 90.0 { 90.0 } else { @cool_water.y - 120.0 }
}
