// The ground that a map shows, and the room that things take up on it. The map is in millimeters,
// with y turned over, since SVG's runs down the page.
import ../geometry { Bounds, Point }
import ./style { number }

// These are in pixels.
pub const page_width = 1120
pub const margin = 40
const tallest_map = 900

// `pixel` is in millimeters, and `height` is in pixels.
pub data Frame { left: F64, top: F64, pixel: F64, height: Int }

pub fn Frame.around(bounds: Bounds) -> Frame {
  (width, depth) = (F64(bounds.high.x - bounds.low.x), F64(bounds.high.y - bounds.low.y))
  pixel = max(width / F64(page_width - 2 * margin), depth / F64(tallest_map))
  Frame {
    left: F64(bounds.low.x) - (F64(page_width) * pixel - width) / 2.0,
    top: F64(-bounds.high.y) - F64(margin) * pixel,
    pixel,
    height: (depth / pixel).to_int_clamped(0, tallest_map) + 2 * margin,
  }
}

pub fn Frame.view_box(self) -> Text {
  [@left, @top, F64(page_width) * @pixel, F64(@height) * @pixel].map(number).join(" ")
}

// How far in from the nearest edge the mark's middle is. It's negative outside the frame.
pub fn Frame.inset(self, mark: Mark) -> F64 {
  (x, y) = (mark.x - @left, mark.y - @top)
  min(min(x, F64(page_width) * @pixel - x), min(y, F64(@height) * @pixel - y))
}

// The upright square that something takes up on the map. It may be in the margin, where no Point
// can be.
pub data Mark { x: F64, y: F64, reach: F64 }

pub fn Mark.new(at: Point, reach: F64) -> Mark { Mark { x: F64(at.x), y: F64(-at.y), reach } }

pub fn Mark.collides_with(self, other: Mark) -> Bool {
  max((@x - other.x).abs(), (@y - other.y).abs()) < @reach + other.reach
}
