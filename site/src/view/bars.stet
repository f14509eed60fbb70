// The bars are what the page lays over the sea: the gauge and toolbar above, and the advice below.
import browser
import page
import ../rules/point { Point }

// Up to this width, style.css stacks the header and gives the pad its tall buttons.
const narrow_width = 720.0

// How long the view takes to make up about two thirds of a change in the bars' heights.
const catch_up_ms = 125.0

// How many pixels of the window the bars take, down to the gauge's foot and up to the advice's top.
pub data Margins { above: F64 = 0.0, below: F64 = 0.0 }
pub Margins is vector

// About enough room for the bars in each layout.
const narrow_allowance = Margins { above: 110, below: 180 }
const wide_allowance = Margins { above: 60, below: 110 }

// The view's usual scale and place go by this and not by the measured bars, so that they don't
// change with the advice's words. A short window gives the lower bar only a third or a fifth of it.
pub fn allowance_for(window: Point) -> Margins {
  (allowance, most_below) = if window.x <= narrow_width {
    (narrow_allowance, window.y / 3.0)
  } else {
    (wide_allowance, window.y / 5.0)
  }

  Margins { ..allowance, below: min(allowance.below, most_below) }
}

// Eases toward the bars that are on the page, or the view would jump when the advice gains or loses
// a line. Where there's no advice to measure, as under the card, they stay as they were.
pub fn Margins.follow_page(edit self, frame_ms: F64) {
  measured = measure() else return
  self += (measured - self) * min(1.0, frame_ms / catch_up_ms)
}

fn measure() -> Margins? {
  (gauge, tools) = (try page.rect(".gauge"), try page.rect(".toolbar"))
  Margins {
    above: max(gauge.y + gauge.height, tools.y + tools.height),
    below: F64(Window.size().1) - (try page.rect("main > footer")).y,
  }
}
