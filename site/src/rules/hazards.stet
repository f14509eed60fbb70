// What else is in the water: things that sting, and sunlight that hurries the bleach.
import math { tau }
import ./point { Point }

pub const sting_radius = 30.0

// A jellyfish swings out to `center + sway` and as far the other way, once in `period` beats.
pub data Jellyfish { center: Point, sway: Point, period: F64 }

pub fn Jellyfish.position(self, beats: F64) -> Point {
  @center + @sway * (tau * beats / @period).sin()
}

// Light that falls straight down. It takes the bleach up to `heat` stitches a second.
pub data Sunbeam { left: F64, right: F64, heat: Size }
