// A stem that's bowed over is a bridge, and if it touches another he can walk across.
import ./journey { Journey }
import ./stem { Grip }

const stride = 26.0

// He steps off at this share of the bridge's length.
pub data Crossing { share: F64, onto: Grip }

// Looks back from the tip for a standing stem that would bear him.
pub fn find(journey: Journey) -> Crossing? {
  claim if result is some(crossing) {
    journey.perch is :stem(grip)
      and grip.response(journey.load()) == :bridges
      and crossing.onto.stem.id != grip.stem.id
  }

  claim if result is some(crossing) {
    journey.is_standing(crossing.onto.stem) and crossing.onto.holds(journey.load())
  }

  :stem(grip) = journey.perch else return none
  if grip.response(journey.load()) != :bridges { return none }
  span = grip.shape(journey.load())
  for step in reverse 10..=20 {
    share = F64(step) / 20.0
    point = span.at(share)
    for stem in journey.meadow.stems {
      if stem.id == grip.stem.id or journey.folded.has(stem.id) or not stem.is_near(point) {
        continue
      }

      contact = stem.shape().touch(point, stride) else continue
      onto = stem.grip_at(contact, grip.side)
      if onto.holds(journey.load()) { return Crossing { share, onto } }
    }
  }

  none
}
