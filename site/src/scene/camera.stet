// Which part of the meadow the window shows.
import page { Rect }
import ../rules/point { Point }
import ../rules/stem { Side }
import ./screen { Screen }

// The window shows at least this much of the meadow, in millimeters. The height is that of the
// tallest stem and its awns, which have to stand clear of the figures.
const least_width = 620.0
const least_height = 490.0

// This share of the window is behind him, and the rest is on the side that it looks to.
const behind = 0.3

// When the view has to make room for something, it leaves this many pixels to spare.
const padding = 10.0

// The ring round a landing on the ground reaches at most this many millimeters into the soil.
const ring_depth = 30.0

// These are in millimeters, except that the scale is pixels to each. The sky is the height from the
// soil to the top of the window, and the ceiling to the foot of the figures. The corner is how far
// the camera has moved.
pub data Frame { width: F64, height: F64, sky: F64, ceiling: F64, scale: F64, corner: Point }

// This is how the view differs from the usual one: how many times as much it shows, and how many
// millimeters further to the right. The turn runs from 0, looking right, to 1, looking left. The
// lift is how many pixels higher the soil stands, to hold a tall footer.
pub data Leeway { widening: F64 = 1.0, slide: F64 = 0.0, turn: F64 = 0.0, lift: F64 = 0.0 }

// This is a box round something in the meadow.
pub data Area { left: F64, right: F64, bottom: F64, top: F64 }

pub fn Area.around(center: Point, radius: F64) -> Area {
  (x, y) = (center.x, center.y)
  Area { left: x - radius, right: x + radius, bottom: y - radius, top: y + radius }
}

pub fn Area.joined(areas: [Area]) -> Area {
  var whole = areas[0]
  for area in areas {
    whole = Area {
      left: min(whole.left, area.left),
      right: max(whole.right, area.right),
      bottom: min(whole.bottom, area.bottom),
      top: max(whole.top, area.top),
    }
  }

  whole
}

pub fn Frame.new(screen: Screen, focus: Point, home_x: F64, leeway: Leeway = Leeway {}) -> Frame {
  (across, down) = (F64(max(screen.size.0, 200)), F64(max(screen.size.1, 200)))
  soil = screen.layout().least_soil + leeway.lift

  // In a window that's too small for everything, the meadow goes on behind the figures.
  clear = max(down - screen.figures() - soil, 70.0)
  scale = min(across / least_width, clear / least_height) / leeway.widening
  (width, ceiling) = (across / scale, clear / scale)
  on_his_left = behind + (1.0 - 2.0 * behind) * leeway.turn
  left = max(min(focus.x - width * on_his_left, home_x + 220.0 - width), 0.0)
  corner = Point { x: left + leeway.slide, y: max(focus.y + 40.0 - ceiling, 0.0) }
  Frame { width, height: down / scale, sky: (down - soil) / scale, ceiling, scale, corner }
}

// Finds the leeway that looks to this side and brings these parts into sight. It's only a turn and
// a lift if that's enough.
pub fn make_room(
  screen: Screen,
  focus: Point,
  home_x: F64,
  looking: Side,
  parts: [Area],
) -> Leeway {
  // Each step is judged in the frame that the steps before it have left.
  var leeway = Leeway { turn: if looking == :left { 1.0 } else { 0.0 } }
  leeway.lift = Frame(screen, focus, home_x, leeway: leeway).lift_for(screen.footer_height)

  lifted = Frame(screen, focus, home_x, leeway: leeway)
  if parts.all(part => lifted.shows(part, screen.panels)) { return leeway }

  whole = Area.joined(parts)
  leeway.widening = lifted.widening_for(whole)
  leeway.slide = Frame(screen, focus, home_x, leeway: leeway).slide_for(whole)
  leeway
}

// The soil has to hold the footer, and above that the ring round a landing on the ground.
fn Frame.lift_for(self, footer_height: F64) -> F64 {
  room = (@height - @sky - ring_depth) * @scale
  max(footer_height - room, 0.0)
}

// The area has to fit between the window's sides, and below the figures. The view never narrows.
fn Frame.widening_for(self, area: Area) -> F64 {
  spare = padding / @scale
  across = (area.right - area.left) / (@width - 2.0 * spare)
  up = area.top / (@ceiling - spare)
  max(max(across, up), 1.0)
}

// This is the least move to either side that brings all of the area into the window.
fn Frame.slide_for(self, area: Area) -> F64 {
  spare = padding / @scale
  left = min(max(@corner.x, area.right + spare - @width), area.left - spare)
  left - @corner.x
}

// The footer is well down in the soil, so only the panels along the top can be in the way.
fn Frame.shows(self, area: Area, panels: [Rect]) -> Bool {
  place = Rect {
    x: (area.left - @corner.x) * @scale,
    y: (@corner.y + @sky - area.top) * @scale,
    width: (area.right - area.left) * @scale,
    height: (area.top - area.bottom) * @scale,
  }

  is_inside = place.x >= 0.0 and place.y >= 0.0 and area.right <= @corner.x + @width
  is_inside and not panels.any(panel => panel.overlaps(place))
}

// This takes a share of the way to the goal, or all of it once what's left is too little to see.
pub fn Leeway.toward(self, goal: Leeway, share: F64) -> Leeway {
  (widening, slide, turn) = (goal.widening - @widening, goal.slide - @slide, goal.turn - @turn)
  lift = goal.lift - @lift
  if max(widening.abs(), turn.abs()) < 0.0005 and max(slide.abs(), lift.abs()) < 0.5 { return goal }
  Leeway {
    widening: @widening + widening * share,
    slide: @slide + slide * share,
    turn: @turn + turn * share,
    lift: @lift + lift * share,
  }
}

// A depth of 1 moves with the stems, and a depth of 0 stays put.
pub fn Frame.shift(self, depth: F64) -> Text {
  "translate({(-@corner.x * depth).to_fixed(1)} {@corner.y.to_fixed(1)})"
}

// This keeps a label in the window and below the figures. Its half width and height are in pixels.
pub fn Frame.keep_inside(self, point: Point, half_width: F64, half_height: F64) -> Point {
  margin = half_width / @scale
  Point {
    x: max(min(point.x, @corner.x + @width - margin), @corner.x + margin),
    y: min(point.y, @corner.y + @ceiling - half_height / @scale),
  }
}
