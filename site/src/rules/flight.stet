// A whole flight is worked out at take-off. So the arc that's shown while aiming is the one that
// he flies, however fast or slow the screen is.
import json { Json }
import ./journey { Journey }
import ./point { Curve, Point }
import ./stem { Grip, Side, Stem }
import ./strength { Load }

// Distances are in millimeters, and times in seconds.
const gravity = 1100.0
const top_speed = 800.0
const tick = 1.0 / 90.0
const grasp = 12.0
const left_edge = 20.0

// For this long, he can't grab a stem that he was touching when he jumped.
pub const clearing_time = 0.45

// The heading is in degrees clockwise from straight up, and the push is a percentage.
pub const widest_heading = 135
pub const least_push = 15
pub type Heading = Int where -widest_heading <= it <= widest_heading
pub type Push = Int where least_push <= it <= 100
pub data Aim { heading: Heading, push: Push }
Aim is Json

pub type Landing = stem(Grip) | ground(x: F64)
pub data Flight { arc: Curve, landing: Landing }

pub fn Flight.seconds(self) -> F64 { F64(@arc.points.size - 1) * tick }

pub fn Aim.side(self) -> Side {
  if @heading < 0 { :left } else { :right }
}

// Each seed costs him a hundredth of his speed.
fn speed(push: Push, load: Load, swallowed: Int) -> F64 {
  top_speed * F64(push * (100 - load) * (100 - swallowed)) / 1_000_000.0
}

data Target { stem: Stem, shape: Curve, open_from: F64 }

pub fn leap(journey: Journey, aim: Aim) -> Flight {
  claim if result.landing is :stem(grip) { journey.is_standing(grip.stem) }

  start = journey.position() else panic("there's nothing to push against")
  var targets = List<Target>()
  for stem in journey.meadow.stems {
    if journey.folded.has(stem.id) { continue }
    shape = stem.shape()
    is_perch = journey.perch is :stem(grip) and grip.stem.id == stem.id
    is_touching = is_perch or shape.touch(start, 2.0 * grasp) is not none
    targets.push(Target { stem, shape, open_from: if is_touching { clearing_time } else { 0.0 } })
  }

  launch_speed = speed(aim.push, journey.load(), journey.swallowed())
  velocity = Point { x: 0.0, y: 0.0 }.step(F64(aim.heading).to_radians(), launch_speed)
  fly(journey, start, velocity, targets)
}

// From a stem that folds, he falls all the way to the ground.
pub fn tumble(journey: Journey, grip: Grip) -> Flight {
  claim result.landing is :ground(_)

  start = grip.stem.shape().at(grip.share())
  fly(journey, start, Point { x: 110.0 * grip.side.sign, y: 40.0 }, [])
}

fn fly(journey: Journey, start: Point, velocity: Point, targets: [Target]) -> Flight {
  claim if result.landing is :stem(grip) {
    any target in targets { identical(target.stem, grip.stem) }
  }

  side: Side = if velocity.x < 0.0 { :left } else { :right }
  var points: List<Point> = [start]
  loop {
    time = F64(points.size) * tick
    x = (start.x + velocity.x * time).clamp(left_edge, journey.meadow.door_x())
    point = Point { x, y: start.y + velocity.y * time - gravity * time * time / 2.0 }
    surface = journey.meadow.surface(x)
    if point.y <= surface.y {
      points.push(surface)
      return Flight { arc: Curve { points }, landing: :ground(x) }
    }

    points.push(point)
    if grab(targets, point, time, side) is some(grip) {
      return Flight { arc: Curve { points }, landing: :stem(grip) }
    }
  }
}

fn grab(targets: [Target], point: Point, time: F64, side: Side) -> Grip? {
  claim if result is some(grip) {
    any target in targets { identical(target.stem, grip.stem) }
  }

  for target in targets {
    if time < target.open_from or not target.stem.is_near(point) { continue }
    if target.shape.touch(point, grasp) is some(share) { return target.stem.grip_at(share, side) }
  }

  none
}
