// Which part of the meadow the window shows.
import ../rules/point { Point }

// The window shows at least this much of the meadow, in millimeters. The height is that of the
// tallest stem and its awns, which have to stand clear of the figures.
const least_width = 620.0
const least_height = 490.0

// These are in millimeters, except that the scale is pixels to each. The sky is the height from the
// soil to the top of the window, and the ceiling to the foot of the figures. The corner is how far
// the camera has moved.
pub data Frame { width: F64, height: F64, sky: F64, ceiling: F64, scale: F64, corner: Point }

// These are the pixels that the figures take at the top, and that the controls need on the soil.
// They follow the breakpoints in app.css and controls.css.
table margins(across: Int, down: Int) -> (F64, F64) {
  0..=479 | 0..=500 => (172.0, 160.0)
  0..=720 | 0..=500 => (62.0, 140.0)
  _       | 0..=500 => (62.0, 95.0)
  0..=720 | _       => (172.0, 190.0)
  _       | _       => (105.0, 150.0)
}

pub fn Frame.new(window: (Int, Int), focus: Point, home_x: F64) -> Frame {
  (across, down) = (F64(max(window.0, 200)), F64(max(window.1, 300)))
  (figures, soil) = margins(window.0, window.1)

  // In a window that's too small for everything, the meadow goes on behind the figures.
  clear = max(down - figures - soil, 120.0)
  scale = min(across / least_width, clear / least_height)
  (width, ceiling) = (across / scale, clear / scale)
  left = max(min(focus.x - width * 0.3, home_x + 220.0 - width), 0.0)
  corner = Point { x: left, y: max(focus.y + 40.0 - ceiling, 0.0) }
  Frame { width, height: down / scale, sky: (down - soil) / scale, ceiling, scale, corner }
}

// A depth of 1 moves with the stems, and a depth of 0 stays put.
pub fn Frame.shift(self, depth: F64) -> Text {
  "translate({(-@corner.x * depth).to_fixed(1)} {@corner.y.to_fixed(1)})"
}

// This keeps a label in the window and below the figures. Its half width and height are in pixels.
pub fn Frame.keep_inside(self, point: Point, half_width: F64, half_height: F64) -> Point {
  margin = half_width / @scale
  Point {
    x: max(min(point.x, @corner.x + @width - margin), @corner.x + margin),
    y: min(point.y, @corner.y + @ceiling - half_height / @scale),
  }
}
