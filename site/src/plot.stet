// SVG paths. Every drawing is 100 wide and 100 high, so a score is one unit wide.

// `height` runs from 0 at the bottom to 1 at the top.
pub fn point(x: F64, height: F64) -> Text {
  "{x.to_fixed(2)},{(100.0 - 100.0 * height).to_fixed(2)}"
}

// A line through the middle of each score, carried on to both edges. `top` is the value that
// reaches the top of the drawing.
pub fn line(values: [F64], top: F64) -> Text {
  var path = "M{point(0.0, values[0] / top)}"
  for score, value in values { path.add(" L{point(F64(score) + 0.5, value / top)}") }
  "{path} L{point(F64(values.size), values[values.size - 1] / top)}"
}

// A level line across each score, with a riser wherever the value changes.
pub fn steps(values: [F64], top: F64) -> Text {
  var path = "M{point(0.0, values[0] / top)}"
  for score in 1..values.size {
    if values[score] == values[score - 1] { continue }
    path.add(" H{score} L{point(F64(score), values[score] / top)}")
  }

  "{path} H{values.size}"
}

pub fn area_under(outline: Str) -> Text { "{outline} V100 H0 Z" }

expect line([1.0, 3.0], 4.0) == "M0.00,75.00 L0.50,75.00 L1.50,25.00 L2.00,25.00"
expect steps([1.0, 1.0, 3.0], 4.0) == "M0.00,75.00 H2 L2.00,25.00 H3"
