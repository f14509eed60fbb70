// The rocks, and the pinned cords that rows are crocheted onto.
import ../rules/ledge { Ledge, stitch_length }
import ../rules/point { Point }
import ../scatter { scatter }
import ./pen { Pen }

const stone_colors: List<Text> = ["#7f86b8", "#6c72a6", "#5a5d94", "#4a4a80", "#3c396c", "#322d5c"]

// The dim stalk that holds up a rock, or the two that hold up a cord's pins.
pub fn support(pen: Pen, ledge: Ledge) {
  color = "rgb(17 14 50 / 0.5)"
  if ledge.ground != :rock {
    for pin in [ledge.left, ledge.right()] {
      sway = scatter(pin.x) * 50.0 - 25.0
      pen.bow(pin, Point(pin.x + sway, (pin.y + 690.0) / 2.0), Point(pin.x, 690), 7, color)
    }

    return
  }

  pen.shape(stalk_side(ledge, -1.0) + stalk_side(ledge, 1.0).reversed(), color)
}

fn stalk_side(ledge: Ledge, side: F64) -> List<Point> {
  middle = ledge.left.toward(ledge.right(), 0.5)
  List.filled_by(25, i => {
    depth = (680.0 - middle.y) * F64(i) / 24.0
    width = ledge.width() * (0.13 + 0.33 * (-depth / 55.0).exp()) + depth * 0.04
    middle + Point(side * width + 5.0 * (depth / 31.0 + middle.x + side).sin(), 10.0 + depth)
  })
}

// Three courses of dull cobbles, which set off the bright stitches.
pub fn rock(pen: Pen, ledge: Ledge, seconds: F64) {
  for i in 0..Int(ledge.span) {
    weed(pen, ledge.left + Point((F64(i) + 0.5) * stitch_length, 2), seconds)
  }

  for course in 0..3 {
    inset = F64(course * course) * 5.0 + F64(course) * 4.0
    width = ledge.width() - 2.0 * inset
    stones = (width / 23.0).to_int_clamped(0, 99)
    for i in 0..stones {
      corner = ledge.left + Point(inset + width * F64(i) / F64(stones), F64(course) * 13.0)
      shade = (scatter(corner.x + corner.y) * 2.0).to_int_clamped(0, 1)
      stone(pen, corner, width / F64(stones), stone_colors[course * 2 + shade])
    }
  }
}

fn stone(pen: Pen, corner: Point, width: F64, color: Str) {
  sag = scatter(corner.x) * 4.0
  outline = [
    Point(0, 1),
    Point(width, 1),
    Point(width, 11.0 + sag),
    Point(width - 4.0, 14.0 + sag),
    Point(4, 18.0 - sag),
    Point(0, 15.0 - sag),
  ]
  pen.shape(outline.map(point => corner + point), color)
  pen.stroke(2, "#1c1842")
}

fn weed(pen: Pen, root: Point, seconds: F64) {
  luck = scatter(root.x * 0.37 + root.y)
  if luck > 0.2 { return }
  for blade in [-1.0, 0.0, 1.0] {
    height = 20.0 + luck * 150.0 - blade.abs() * 9.0
    tip = root + Point(blade * 10.0 + 5.0 * (seconds * 1.3 + root.x + blade).sin(), -height)
    pen.bow(root, root + Point(blade, -height * 0.6), tip, 3.5, "rgb(45 150 150 / 0.4)")
  }
}

pub fn cord(pen: Pen, ledge: Ledge, twang: F64) {
  (left, right) = (ledge.left + Point(0, 3), ledge.right() + Point(0, 3))
  count = Int(ledge.span) * 2
  twists = List.filled_by(count, i => {
    share = (F64(i) + 0.5) / F64(count)
    left.toward(right, share) - Point(0, twang * 4.0 * share * (1.0 - share))
  })

  pen.line(twists, 9, "#1c1842")
  for at in twists {
    pen.line([at + Point(-2.5, 1.5), at + Point(2.5, -1.5)], 4, "#e9b872")
  }

  for end in [left, right] { pin(pen, end) }
}

fn pin(pen: Pen, head: Point) {
  pen.shape([head + Point(-2.5, 0), head + Point(2.5, 0), head + Point(0, 38)], "#d5dcf0")
  pen.disc(head, 8, "#ffd23f")
  pen.stroke(2, "#1c1842")
  pen.disc(head + Point(-2.5, -2.5), 2.2, "#fffbe6")
}
