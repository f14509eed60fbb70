// The bars are what the page lays over the sea: the gauge and toolbar above, and the advice below.
import browser
import page

// On each frame, the view makes up the frame's share of this time toward the bars' new heights.
const catch_up_ms = 125.0

// How many pixels of the window the bars take, down to the gauge's foot and up to the advice's top.
pub data Margins { above: F64 = 0.0, below: F64 = 0.0 }
pub Margins is vector

// Eases toward the bars that are on the page, or the view would jump when the advice gains or loses
// a line. Where there's no advice to measure, as under the card, they stay as they were.
pub fn Margins.follow_page(edit self, frame_ms: F64) {
  measured = measure() else return
  self += (measured - self) * min(1.0, frame_ms / catch_up_ms)
}

fn measure() -> Margins? {
  (gauge, tools) = (try page.rect(".gauge"), try page.rect(".toolbar"))
  Margins {
    above: max(gauge.y + gauge.height, tools.y + tools.height),
    below: F64(Window.size().1) - (try page.rect("main > footer")).y,
  }
}
