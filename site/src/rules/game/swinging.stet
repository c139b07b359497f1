// How the stems swing and lie.
part of game

const fold_angle = 1.8

pub fn Game.shape(self, stem: Stem) -> Curve {
  (bend, kink) = @posture(stem.id)
  stem.shape(bend: bend, kink: kink)
}

// This is a stem's bend and kink at this instant.
pub fn Game.posture(self, id: Int) -> (F64, F64) {
  offset = @sways.get(id)?.offset else 0.0
  if @kinks.get(id) is some(side) { return (0.0, side.sign * fold_angle + offset) }
  (resting_bend(@journey, id) + offset, 0.0)
}

fn resting_bend(journey: Journey, id: Int) -> F64 {
  if journey.perch is :stem(grip) and grip.stem.id == id { grip.bend(journey.load()) } else { 0.0 }
}

fn is_settled(journey: Journey, sways: Map<Int, Sway>) -> Bool {
  match journey.perch {
    :stem(grip) => not sways.has(grip.stem.id)
    :ground(_) | :home => true
    :air => false
  }
}

// Sets a stem swinging. The offset is how far it now finds itself from where it will rest.
fn jolt(edit sways: Map<Int, Sway>, id: Int, offset: F64, speed: F64) {
  edit swing = sways.get_or_insert(id, Sway {})
  swing.offset += offset
  swing.speed += speed
}

// The part of the push that the stem swallows whips it away behind him.
fn whip_away(edit sways: Map<Int, Sway>, grip: Grip, load: Load, aim: Aim, swallowed: Int) {
  kick = F64(aim.push * swallowed) / 160.0
  jolt(edit sways, grip.stem.id, grip.bend(load), -aim.side().sign * kick)
}

// The higher he lands, the harder he knocks the stem the way that he was going.
fn take_landing(edit sways: Map<Int, Sway>, grip: Grip, load: Load) {
  jolt(edit sways, grip.stem.id, -grip.bend(load), 4.0 * grip.side.sign * grip.share())
}

fn topple(edit sways: Map<Int, Sway>, grip: Grip) {
  jolt(edit sways, grip.stem.id, -grip.side.sign * fold_angle, 0.0)
}

// His perch bobs up when he drops a seed.
fn rise(edit sways: Map<Int, Sway>, grip: Grip, heavier: Load, lighter: Load) {
  jolt(edit sways, grip.stem.id, grip.bend(heavier) - grip.bend(lighter), -0.4 * grip.side.sign)
}

// A crossing is gentle, so neither the bridge nor the stem that he steps onto gets a kick.
fn spring_back(edit sways: Map<Int, Sway>, grip: Grip, load: Load) {
  jolt(edit sways, grip.stem.id, grip.bend(load), 0.0)
}

fn take_weight(edit sways: Map<Int, Sway>, grip: Grip, load: Load) {
  jolt(edit sways, grip.stem.id, -grip.bend(load), 0.0)
}
