// SVG path data. The meadow's y is up and SVG's is down, so a Point is turned over here.
import random
import ../rules/point { Curve, Point }

pub fn xy(point: Point) -> Text { "{point.x.to_fixed(1)} {(0.0 - point.y).to_fixed(1)}" }

pub fn placed(point: Point, turn: F64) -> Text {
  "translate({xy(point)}) rotate({turn.to_degrees().to_fixed(1)})"
}

fn shares(from: F64, to: F64) -> List<F64> {
  List.filled_by(17, step => from + (to - from) * F64(step) / 16.0)
}

pub fn line(curve: Curve, from: F64, to: F64) -> Text {
  "M" + shares(from, to).map(share => xy(curve.at(share))).join("L")
}

// This outlines part of a stalk, which has the given width at its root and tapers to its tip.
pub fn stalk(curve: Curve, from: F64, to: F64, width: F64) -> Text {
  var left = List<Text>(), right = List<Text>()
  for share in shares(from, to) {
    across = curve.heading(share) + F64(90).to_radians()
    half = width * (1.0 - 0.5 * share) / 2.0
    left.push(xy(curve.at(share).step(across, -half)))
    right.push(xy(curve.at(share).step(across, half)))
  }

  "M" + (left + right.reversed()).join("L") + "Z"
}

pub fn blade(x: F64, height: F64, lean: F64, width: F64) -> Text {
  tip = Point { x: x + lean, y: height }
  (left, right) = (Point { x: x - width, y: -2.0 }, Point { x: x + width, y: -2.0 })
  (up, down) = (left.step(0.0, height * 0.7), right.step(0.0, height * 0.6))
  "M{xy(left)}Q{xy(up)} {xy(tip)}Q{xy(down)} {xy(right)}Z"
}

// Scenery covers this stretch, which is wider than any meadow.
pub const scenery_from = -200.0
pub const scenery_to = 7200.0
pub const soil_depth = 2600.0

// This is a whole band of grass as one path, which is much cheaper to draw than its blades.
pub fn grass(seed: Int, height: F64, spacing: F64) -> Text {
  var rng = random.new(seed), path = "", x = scenery_from
  while x < scenery_to {
    tall = height * (0.45 + 0.55 * rng.float())
    path.add(blade(x, tall, tall * (rng.float() - 0.42) * 0.8, 1.5 + height / 45.0))
    x += spacing * (0.3 + 1.4 * rng.float())
  }

  path
}

pub fn hills(height: F64, wavelength: F64) -> Text {
  var path = "M{scenery_from} 400", x = scenery_from
  while x < scenery_to {
    swell = 0.2 * (x / wavelength).sin() + 0.1 * (x / wavelength * 2.3 + 1.0).sin()
    path.add("L" + xy(Point { x, y: height * (1.0 + swell) }))
    x += 20.0
  }

  path + "V400Z"
}
