// A position or a direction in the sea, with y pointing down as it does on a canvas.
pub data Point { x: F64 = 0.0, y: F64 = 0.0 }
pub Point is vector

pub fn Point.new(x: F64, y: F64) -> Point { Point { x, y } }

pub fn Point.length(self) -> F64 { (@x * @x + @y * @y).sqrt() }
pub fn Point.distance_to(self, other: Point) -> F64 { (other - self).length() }

// The point that is this share of the way to another.
pub fn Point.toward(self, other: Point, share: F64) -> Point { self + (other - self) * share }

// The same direction with a length of one. Zero has no direction, and stays zero.
pub fn Point.unit(self) -> Point {
  if @length() == 0.0 { self } else { self / @length() }
}

// A quarter turn, which takes a direction along the ground from left to right to the one that's up.
pub fn Point.upright(self) -> Point { Point(@y, -@x) }

pub fn Point.dot(self, other: Point) -> F64 { @x * other.x + @y * other.y }

pub table Way | step: Int {
  left        | -1
  right       | 1
}

pub fn Way.opposite(self) -> Way {
  if self == :left { :right } else { :left }
}
