// Aiming by pulling back, as with a slingshot, or by small steps.
import ./flight { Aim, least_push, widest_heading }

// These are in pixels. A pull that's shorter than the slack is no pull at all.
const slack = 18.0
pub const full_pull = 150.0

// The pull is in screen pixels, with y downward, and he leaps the opposite way.
pub fn aim(dx: F64, dy: F64) -> Aim? {
  length = dx.hypot(dy)
  if length < slack { return none }
  Aim {
    heading: (-dx).atan2(dy).to_degrees().round().to_int_clamped(-widest_heading, widest_heading),
    push: (100.0 * length / full_pull).round().to_int_clamped(least_push, 100),
  }
}

pub fn nudged(from: Aim, degrees: i8, percent: i8) -> Aim {
  Aim {
    heading: (from.heading + degrees).clamp(-widest_heading, widest_heading),
    push: (from.push + percent).clamp(least_push, 100),
  }
}

expect aim(-60.0, 60.0) == Aim { heading: 45, push: 57 }
expect aim(1.0, -900.0) == Aim { heading: -135, push: 100 }
expect aim(10.0, 10.0) is none
expect nudged(Aim { heading: 134, push: 16 }, 2, -2) == Aim { heading: 135, push: 15 }
