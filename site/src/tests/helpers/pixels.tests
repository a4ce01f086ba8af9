// Reading the canvas. Its figures are typed here, and not taken from the code that paints it.
import test_tabs { BrowserTab, TestColor, css }
import ../../rules/examples { at }
import ../../rules/grid { Square }

// The picture is 800 units wide. Measuring it takes as long as reading a pixel, so a test that
// reads thousands opens it at a scale of 1.
pub fn scale_in(tab: BrowserTab) -> F64 { tab.bounding_box(css("canvas")).width / 800.0 }

// The pixel that's `dx` and `dy` units from the middle of a square.
pub fn pixel(tab: BrowserTab, square: Square, dx: Int, dy: Int, scale: F64 = 1.0) -> TestColor {
  (x, y) = (50 + 100 * square.column + dx, 214 + 84 * square.row + dy)

  // A point on the very edge of a pixel can be rounded into the one before.
  tab.color_at(css("canvas"), (F64(x) + 0.5) * scale, (F64(y) + 0.5) * scale)
}

pub fn color(tab: BrowserTab, square: Square, dx: Int, dy: Int, scale: F64 = 1.0) -> Text {
  TestColor { r, g, b, .. } = pixel(tab, square, dx, dy, scale)
  "#{r.hex(2)}{g.hex(2)}{b.hex(2)}"
}

// The lead camel wears a red cloth.
pub fn is_caravan_in(tab: BrowserTab, square: Square) -> Bool {
  color(tab, square, -15, -5, scale_in(tab)) == "#d6405c"
}

// Reads one of rows 1 to 7: a dune of size 1 or 2, G for a great one, and w for open water.
pub fn painted_row(tab: BrowserTab, row: Int) -> Text {
  scale = scale_in(tab)
  marks = List.filled_by(8, i => match color(tab, at(i + 1, row), 14, 4, scale) {
    "#dd9c26" => "1"
    "#cc6c28" => "2"
    "#98402f" => "G"
    "#2fa9dd" => "w"
    else => "."
  })

  marks.join("")
}
