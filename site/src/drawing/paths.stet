// Writes SVG paths.

pub data Point { x: F64, y: F64 }

pub fn line(points: [Point]) -> Text {
  if points.is_empty() { return "" }
  "M" + points.map(point => "{point.x.to_fixed(1)},{point.y.to_fixed(1)}").join("L")
}

// The area between two lines that both run from left to right.
pub fn band(upper: [Point], lower: [Point]) -> Text { line(upper + lower.reversed()) + "Z" }

// The area between a line and the level `floor`.
pub fn area(points: [Point], floor: F64) -> Text {
  [first, .., last] = points else return ""
  band(points, [Point { x: first.x, y: floor }, Point { x: last.x, y: floor }])
}

expect area([Point { x: 0.0, y: 1.0 }, Point { x: 2.0, y: 3.0 }], 9.0)
  == "M0.0,1.0L2.0,3.0L2.0,9.0L0.0,9.0Z"
