// The shape of a grass stem.
import json { Json }
import ./point { Curve, Point }
import ./strength { Height, Load, Response, Thickness }

const joints = 16
const crease_joint = 4
const seed_spacing = 24

pub table Side | sign: F64 {
  left         | -1.0
  right        | 1.0
}

Side is Json

pub data Stem {
  key id: Int,
  x: F64,
  length: Height,
  thickness: Thickness,
  // These are indexes into the ledger, from the tip downward.
  seeds: List<Int>,
}

// This is his hold on a stem, which bends to the side that he was heading for.
pub data Grip { stem: Stem, height: Height, side: Side }

// The bend is how far the tip has turned, and the kink is the angle of a fold. Both are radians.
pub fn Stem.shape(self, bend: F64 = 0.0, kink: F64 = 0.0) -> Curve {
  natural_lean = 0.13 * (F64(@id) * 2.4 + 1.0).sin()
  var point = Point { x: @x, y: 0.0 }
  var points: List<Point> = [point]
  for joint in 0..joints {
    curve = (natural_lean + bend) * ((F64(joint) + 0.5) / F64(joints)).pow(1.15)
    heading = if joint >= crease_joint { curve + kink } else { curve }
    point = point.step(heading, F64(@length) / F64(joints))
    point.y = max(point.y, 3.0)
    points.push(point)
  }

  Curve { points }
}

// A stem that's standing free leans only a little, so a search can pass over most of them.
pub fn Stem.is_near(self, point: Point) -> Bool { (@x - point.x).abs() <= 60.0 }

pub fn Stem.share(self, height: Int) -> F64 { F64(height) / F64(@length) }

// A seed's rank is its position in the stem's list.
pub fn Stem.seed_height(self, rank: Int) -> Int { @length - 8 - rank * seed_spacing }

pub fn Stem.grip_at(self, share: F64, side: Side) -> Grip {
  Grip { stem: self, height: (share * F64(@length)).round().to_int_clamped(0, @length), side }
}

pub fn Grip.holds(self, load: Load) -> Bool {
  claim result == ((10 + load) * @height <= 400 * @stem.thickness * @stem.thickness)

  strength.holds(@stem.thickness, @height, load)
}

pub fn Grip.strain(self, load: Load) -> Int { strength.strain(@stem.thickness, @height, load) }

pub fn Grip.response(self, load: Load) -> Response {
  claim (result == :folds) == not @holds(load)
  claim (result == :bends) == (@holds(load) and 3 * @height < 2 * @stem.length)
  claim if result is :bridges | :shakes {
    (result == :bridges) == ((10 + load) * @height >= 240 * @stem.thickness * @stem.thickness)
  }

  strength.response(@stem.thickness, @stem.length, @height, load)
}

pub fn Grip.share(self) -> F64 { @stem.share(@height) }

// This is the bend at which the stem comes to rest under him.
pub fn Grip.bend(self, load: Load) -> F64 {
  strain = F64(@strain(load)) / 100.0
  @side.sign * (if @response(load) == :bridges { 1.45 + 0.35 * strain } else { 0.8 * strain })
}

pub fn Grip.shape(self, load: Load) -> Curve { @stem.shape(bend: @bend(load)) }
