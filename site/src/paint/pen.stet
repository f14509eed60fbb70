// The few shapes that everything is painted with.
import browser
import math { tau }
import ../rules/point { Point }

pub data Pen { context: CanvasRenderingContext2D }

pub fn Pen.disc(self, center: Point, radius: F64, color: Str) {
  @oval(center, Point(radius, radius), color)
}

pub fn Pen.oval(self, center: Point, radii: Point, color: Str) {
  @context.begin_path()
  @context.ellipse(center.x, center.y, radii.x, radii.y, 0, 0, tau)
  @context.fill_style = color
  @context.fill()
}

// Part of a circle's edge, measured in turns clockwise from the right.
pub fn Pen.ring(
  self,
  center: Point,
  radius: F64,
  width: F64,
  color: Str,
  from: F64 = 0.0,
  to: F64 = 1.0,
) {
  @context.begin_path()
  @context.arc(center.x, center.y, radius, from * tau, to * tau)
  @stroke(width, color)
}

pub fn Pen.line(self, points: [Point], width: F64, color: Str) {
  @follow(points)
  @stroke(width, color)
}

pub fn Pen.bow(self, from: Point, toward: Point, to: Point, width: F64, color: Str) {
  @follow([from])
  @context.quadratic_curve_to(toward.x, toward.y, to.x, to.y)
  @stroke(width, color)
}

pub fn Pen.shape(self, points: [Point], color: Str) {
  @follow(points)
  @context.close_path()
  @context.fill_style = color
  @context.fill()
}

// Draws round whatever was painted last.
pub fn Pen.stroke(self, width: F64, color: Str) {
  @context.line_width = width
  @context.stroke_style = color
  @context.stroke()
}

// A soft light, whose color is three numbers as in "255 200 0".
pub fn Pen.glow(self, center: Point, radius: F64, rgb: Str, strength: F64) {
  light = @context.create_radial_gradient(center.x, center.y, 0, center.x, center.y, radius)
  light.add_color_stop(0, "rgb({rgb} / {strength})")
  light.add_color_stop(0.4, "rgb({rgb} / {strength * 0.4})")
  light.add_color_stop(1, "rgb({rgb} / 0)")
  @context.fill_style = light
  @context.fill_rect(center.x - radius, center.y - radius, radius * 2.0, radius * 2.0)
}

// Until `restore` is called, points are measured from `origin`, and turned and stretched.
pub fn Pen.place(self, origin: Point, turn: F64 = 0.0, stretch: Point = Point(1, 1)) {
  @context.save()
  @context.translate(origin.x, origin.y)
  @context.rotate(turn)
  @context.scale(stretch.x, stretch.y)
}

pub fn Pen.restore(self) { @context.restore() }

// Starts a path through the points, and leaves it unpainted.
pub fn Pen.follow(self, points: [Point]) {
  @context.begin_path()
  for point in points { @context.line_to(point.x, point.y) }
}
