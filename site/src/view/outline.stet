// The room that the crab takes up, which the view has to keep in sight.
import ../rules/point { Point }

// No part of the crab is this far from its feet, whichever way up it is.
pub const crab_reach = 72.0

// With their mirror images, these go round all that paint/crab.stet draws, whichever way it faces.
const crab_corners = [Point(28, 1), Point(53, -26), Point(50, -43), Point(32, -65)]

// The crab as it's drawn on this frame.
pub data Pose { feet: Point, tilt: F64 = 0.0, is_moving: Bool = false }

// A stretch of the sea, either across or down.
pub data Span { from: F64, to: F64 }
pub Span is vector

pub fn Span.around(middle: F64, reach: F64) -> Span {
  Span { from: middle - reach, to: middle + reach }
}

// The heights that a crab takes up, measured down from its feet.
pub fn crab_heights(tilt: F64) -> Span {
  downs = [Point(tilt.sin(), tilt.cos()), Point(-tilt.sin(), tilt.cos())]
  heights = downs.flat_map(down => crab_corners.map(corner => corner.dot(down))).sorted()
  Span { from: heights[0], to: heights[heights.size - 1] }
}
