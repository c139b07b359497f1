// Where the grasshopper is drawn at this instant, and which way up.
import math { pi }
import ../rules/game { Game, crossing_seconds }
import ../rules/point { Curve, Point }
import ../rules/stem { Side }

// The point is where his feet are, and the tilt is in radians, clockwise.
pub data Pose { at: Point, tilt: F64, facing: Side }

pub fn Pose.new(game: Game, aiming_to: Side) -> Pose {
  if game.phase is :flying(flight, elapsed) {
    return in_flight(flight.arc, elapsed / flight.seconds())
  }

  :stem(grip) = game.journey.perch else {
    at = game.journey.position() else panic("he's in the air without a flight")
    return Pose { at, tilt: 0.0, facing: aiming_to }
  }

  shape = game.shape(grip.stem)
  match game.phase {
    :aiming => clinging(shape, grip.share(), aiming_to)
    :crossing(crossing, elapsed) => {
      walked = (crossing.share - grip.share()) * elapsed / crossing_seconds
      clinging(shape, grip.share() + walked, grip.side)
    }
    else => clinging(shape, grip.share(), grip.side)
  }
}

fn side_of(heading: F64) -> Side {
  if heading < 0.0 { :left } else { :right }
}

fn in_flight(arc: Curve, share: F64) -> Pose {
  heading = arc.heading(share)
  facing = side_of(heading)
  Pose { at: arc.at(share), tilt: 0.6 * (heading - facing.sign * pi / 2.0), facing }
}

// He can go round an upright stem to face either way, but stays on top of one that leans.
fn clinging(shape: Curve, share: F64, facing: Side) -> Pose {
  heading = shape.heading(share)
  side = if heading.abs() < 0.6 { facing } else { side_of(heading) }
  Pose { at: shape.at(share), tilt: heading - side.sign * pi / 2.0, facing }
}
