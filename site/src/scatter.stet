import math { tau }
import ./rules/point { Point }

// A number from 0 to 1 that looks random, but is the same for the same seed on every frame.
pub fn scatter(seed: F64) -> F64 { ((seed * 12.9898 + 4.1).sin() * 43758.5453).floor_mod(1.0) }

// The direction that is this many turns clockwise from the right.
pub fn heading(turns: F64) -> Point { Point((turns * tau).cos(), (turns * tau).sin()) }
