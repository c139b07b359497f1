// Which part of the meadow the window shows.
import page { Rect }
import ../rules/point { Point }
import ../rules/stem { Side }

// The window shows at least this much of the meadow, in millimeters. The height is that of the
// tallest stem and its awns, which have to stand clear of the figures.
const least_width = 620.0
const least_height = 490.0

// This share of the window is behind him, and the rest is on the side that it looks to.
const behind = 0.3

// When the view has to make room for something, it leaves this many pixels to spare.
const padding = 10.0

// These are in millimeters, except that the scale is pixels to each. The sky is the height from the
// soil to the top of the window, and the ceiling to the foot of the figures. The corner is how far
// the camera has moved.
pub data Frame { width: F64, height: F64, sky: F64, ceiling: F64, scale: F64, corner: Point }

// This is how the view differs from the usual one: how many times as much it shows, and how many
// millimeters further to the right. The soil stays where it is, under the controls. The turn
// runs from 0, looking right, to 1, looking left.
pub data Leeway { widening: F64 = 1.0, slide: F64 = 0.0, turn: F64 = 0.0 }

// This is a box round something in the meadow.
pub data Area { left: F64, right: F64, bottom: F64, top: F64 }

pub fn Area.around(center: Point, radius: F64) -> Area {
  (x, y) = (center.x, center.y)
  Area { left: x - radius, right: x + radius, bottom: y - radius, top: y + radius }
}

pub fn Area.joined(areas: [Area]) -> Area {
  var whole = areas[0]
  for area in areas {
    whole = Area {
      left: min(whole.left, area.left),
      right: max(whole.right, area.right),
      bottom: min(whole.bottom, area.bottom),
      top: max(whole.top, area.top),
    }
  }

  whole
}

// These are the pixels that the figures take at the top, and that the controls need on the soil.
// They follow the breakpoints in app.css and controls.css.
table margins(across: Int, down: Int) -> (F64, F64) {
  0..=479 | 0..=500 => (172.0, 160.0)
  0..=720 | 0..=500 => (62.0, 140.0)
  _       | 0..=500 => (62.0, 95.0)
  0..=720 | _       => (172.0, 190.0)
  _       | _       => (105.0, 150.0)
}

pub fn Frame.new(
  window: (Int, Int),
  focus: Point,
  home_x: F64,
  leeway: Leeway = Leeway {},
) -> Frame {
  (across, down) = (F64(max(window.0, 200)), F64(max(window.1, 300)))
  (figures, soil) = margins(window.0, window.1)

  // In a window that's too small for everything, the meadow goes on behind the figures.
  clear = max(down - figures - soil, 120.0)
  scale = min(across / least_width, clear / least_height) / leeway.widening
  (width, ceiling) = (across / scale, clear / scale)
  on_his_left = behind + (1.0 - 2.0 * behind) * leeway.turn
  left = max(min(focus.x - width * on_his_left, home_x + 220.0 - width), 0.0)
  corner = Point { x: left + leeway.slide, y: max(focus.y + 40.0 - ceiling, 0.0) }
  Frame { width, height: down / scale, sky: (down - soil) / scale, ceiling, scale, corner }
}

// Finds the leeway that looks to this side and brings these parts into sight. It's only a turn if
// that's enough.
pub fn make_room(
  window: (Int, Int),
  focus: Point,
  home_x: F64,
  looking: Side,
  parts: [Area],
  panels: [Rect],
) -> Leeway {
  turn = if looking == :left { 1.0 } else { 0.0 }
  usual = Frame(window, focus, home_x, leeway: Leeway { turn })
  if parts.all(part => usual.shows(part, panels)) { return Leeway { turn } }

  whole = Area.joined(parts)
  spare = padding / usual.scale
  across = (whole.right - whole.left) / (usual.width - 2.0 * spare)
  widening = max(max(across, whole.top / (usual.ceiling - spare)), 1.0)

  wide = Frame(window, focus, home_x, leeway: Leeway { widening, turn })
  margin = padding / wide.scale
  left = min(max(wide.corner.x, whole.right + margin - wide.width), whole.left - margin)
  Leeway { widening, slide: left - wide.corner.x, turn }
}

// The controls are well down in the soil, so only the panels along the top can be in the way.
fn Frame.shows(self, area: Area, panels: [Rect]) -> Bool {
  place = Rect {
    x: (area.left - @corner.x) * @scale,
    y: (@corner.y + @sky - area.top) * @scale,
    width: (area.right - area.left) * @scale,
    height: (area.top - area.bottom) * @scale,
  }

  is_inside = place.x >= 0.0 and place.y >= 0.0 and area.right <= @corner.x + @width
  is_inside and (@is_well_below_figures(area) or not panels.any(panel => panel.overlaps(place)))
}

pub fn Frame.is_well_below_figures(self, area: Area) -> Bool {
  area.top + padding / @scale <= @corner.y + @ceiling
}

// This takes a share of the way to the goal, or all of it once what's left is too little to see.
pub fn Leeway.toward(self, goal: Leeway, share: F64) -> Leeway {
  (widening, slide, turn) = (goal.widening - @widening, goal.slide - @slide, goal.turn - @turn)
  if widening.abs() < 0.0005 and slide.abs() < 0.5 and turn.abs() < 0.0005 { return goal }
  Leeway {
    widening: @widening + widening * share,
    slide: @slide + slide * share,
    turn: @turn + turn * share,
  }
}

// A depth of 1 moves with the stems, and a depth of 0 stays put.
pub fn Frame.shift(self, depth: F64) -> Text {
  "translate({(-@corner.x * depth).to_fixed(1)} {@corner.y.to_fixed(1)})"
}

// This keeps a label in the window and below the figures. Its half width and height are in pixels.
pub fn Frame.keep_inside(self, point: Point, half_width: F64, half_height: F64) -> Point {
  margin = half_width / @scale
  Point {
    x: max(min(point.x, @corner.x + @width - margin), @corner.x + margin),
    y: min(point.y, @corner.y + @ceiling - half_height / @scale),
  }
}
