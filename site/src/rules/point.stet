// A place in the meadow, in millimeters. Home is toward larger x, and y is up from the soil.
pub data Point { x: F64, y: F64 }

// A heading is in radians, clockwise from straight up.
pub fn Point.step(self, heading: F64, distance: F64) -> Point {
  Point { x: @x + distance * heading.sin(), y: @y + distance * heading.cos() }
}

pub fn Point.heading_to(self, other: Point) -> F64 { (other.x - @x).atan2(other.y - @y) }

pub fn Point.distance_to(self, other: Point) -> F64 { (other.x - @x).hypot(other.y - @y) }

pub fn Point.toward(self, other: Point, share: F64) -> Point {
  Point { x: @x + (other.x - @x) * share, y: @y + (other.y - @y) * share }
}

// A line through evenly spaced points: by distance for a stem, and by time for a flight.
pub data Curve { points: List<Point> } where points.size >= 2

fn Curve.segment(self, share: F64) -> Int {
  (share * F64(@points.size - 1)).floor().to_int_clamped(0, @points.size - 2)
}

// A share runs from 0 at the start of the curve to 1 at its end.
pub fn Curve.at(self, share: F64) -> Point {
  index = @segment(share)
  @points[index].toward(@points[index + 1], share * F64(@points.size - 1) - F64(index))
}

pub fn Curve.heading(self, share: F64) -> F64 {
  index = @segment(share)
  @points[index].heading_to(@points[index + 1])
}

// Finds the share at which the curve is nearest to a point, if it comes within reach.
pub fn Curve.touch(self, point: Point, reach: F64) -> F64? {
  var nearest = reach
  var found: F64? = none
  for index in 1..@points.size {
    (start, end) = (@points[index - 1], @points[index])
    (dx, dy) = (end.x - start.x, end.y - start.y)
    projected = ((point.x - start.x) * dx + (point.y - start.y) * dy) / (dx * dx + dy * dy)
    along = projected.clamp(0.0, 1.0)
    distance = point.distance_to(start.toward(end, along))
    if distance < nearest {
      nearest = distance
      found = (F64(index - 1) + along) / F64(@points.size - 1)
    }
  }

  found
}
