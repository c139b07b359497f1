// How the stems swing and lie.
part of game

const fold_angle = 1.8

pub fn Game.shape(self, stem: Stem) -> Curve {
  (bend, kink) = @posture(stem.id)
  stem.shape(bend: bend, kink: kink)
}

// This is a stem's bend and kink at this instant.
pub fn Game.posture(self, id: Int) -> (F64, F64) {
  offset = @sways.get(id)?.offset else 0.0
  if @kinks.get(id) is some(side) { return (0.0, side.sign * fold_angle + offset) }
  (resting_bend(@journey, id) + offset, 0.0)
}

fn resting_bend(journey: Journey, id: Int) -> F64 {
  if journey.perch is :stem(grip) and grip.stem.id == id { grip.bend(journey.load()) } else { 0.0 }
}

fn is_settled(journey: Journey, sways: Map<Int, Sway>) -> Bool {
  match journey.perch {
    :stem(grip) => not sways.has(grip.stem.id)
    :ground(_) | :home => true
    :air => false
  }
}

// Sets a stem swinging. The offset is how far it now finds itself from where it will rest.
fn jolt(edit sways: Map<Int, Sway>, id: Int, offset: F64, speed: F64) {
  edit swing = sways.get_or_insert(id, Sway {})
  swing.offset += offset
  swing.speed += speed
}
