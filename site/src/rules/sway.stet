// A stem that's been disturbed swings about its resting bend, as a damped spring.

const stiffness = 120.0
const damping = 7.0
const substeps = 8

pub data Sway { offset: F64 = 0.0, speed: F64 = 0.0 }

pub fn Sway.advance(edit self, seconds: F64) {
  step = seconds / F64(substeps)
  for _ in 0..substeps {
    @speed -= (stiffness * @offset + damping * @speed) * step
    @offset += @speed * step
  }
}

// A stem that's only passing through its resting bend hasn't settled.
pub fn Sway.has_settled(self) -> Bool { @offset.abs() < 0.008 and @speed.abs() < 0.09 }
