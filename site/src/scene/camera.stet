// Which part of the meadow the window shows.
import ../rules/point { Point }

// The window always shows at least this much of the meadow, in millimeters.
const least_width = 620.0
const least_sky = 590.0

// These are in millimeters, except that the scale is pixels to each. The sky is the height
// from the soil to the top of the window, and the corner is how far the camera has moved.
pub data Frame { width: F64, height: F64, sky: F64, scale: F64, corner: Point }

pub fn Frame.new(window: (Int, Int), focus: Point, home_x: F64) -> Frame {
  (across, down) = (F64(max(window.0, 200)), F64(max(window.1, 300)))

  // The controls stand on the soil, and need more of it on a narrow screen.
  soil = if across <= 720.0 { 215.0 } else if down <= 500.0 { 95.0 } else { 150.0 }
  scale = min(across / least_width, (down - soil) / least_sky)
  (width, sky) = (across / scale, (down - soil) / scale)
  left = max(min(focus.x - width * 0.3, home_x + 220.0 - width), 0.0)
  corner = Point { x: left, y: max(focus.y + 130.0 - sky, 0.0) }
  Frame { width, height: down / scale, sky, scale, corner }
}

// A depth of 1 moves with the stems, and a depth of 0 stays put.
pub fn Frame.shift(self, depth: F64) -> Text {
  "translate({(-@corner.x * depth).to_fixed(1)} {@corner.y.to_fixed(1)})"
}

pub fn Frame.keep_inside(self, point: Point, margin: F64) -> Point {
  Point { ..point, x: max(min(point.x, @corner.x + @width - margin), @corner.x + margin) }
}
