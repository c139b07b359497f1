import ./meadow { Meadow }
import ./stem { Side }
import ./samples { perched }
import ./strength

test "a bowed stem leads to the neighbor that it touches" {
  expect find(perched(1, 390)) is some(crossing) and crossing.onto.stem.id == 2
}

test "there's no crossing from a stem that's only bent" { expect find(perched(1, 260)) is none }

fn hop(edit journey: Journey, stem: Int, height: Int, side: Side = :right) {
  journey.take_off()
  _ = journey.land(Grip { stem: journey.meadow.stems[stem], height, side })
}

test "a stem that bends or shakes is no bridge, even if it touches its neighbor" {
  (height, response) = each((150, strength.Response.bends), (290, strength.Response.shakes))
  var journey = Journey(Meadow([(400, 300, 6, 0), (430, 300, 6, 0)], [], [], 1000))
  hop(edit journey, 0, height)
  :stem(grip) = journey.perch else panic("it folded")
  expect grip.response(0) == response
  expect journey.meadow.stems[1].shape().touch(grip.shape(0).at(0.75), stride) is not none
  expect find(journey) is none
}

// The middle stem bows far enough to reach either of the others.
fn between_two() -> Journey {
  Journey(Meadow([(220, 400, 3, 0), (400, 340, 3, 0), (580, 400, 3, 0)], [], [], 1000))
}

test "a bridge leads the way that it bows, and he steps off within a stride" {
  (side, neighbor) = each((Side.left, 0), (Side.right, 2))
  var journey = between_two()
  hop(edit journey, 1, 300, side: side)
  :stem(grip) = journey.perch else panic("it folded")
  Crossing { share, onto } = find(journey) else panic("there's no crossing")
  expect onto.stem.id == neighbor and onto.side == side
  expect grip.shape(0).at(share).distance_to(onto.stem.shape().at(onto.share())) < 27.0
}

test "he walks to the furthest stem that the outer half of a bridge touches" {
  (near_x, far_x, reached) = each((500, 580, some(2)), (500, 900, some(1)), (410, 900, none))
  var journey =
    Journey(Meadow([(400, 340, 3, 0), (near_x, 400, 6, 0), (far_x, 400, 6, 0)], [], [], 1000))
  hop(edit journey, 0, 300)
  expect find(journey)?.onto.stem.id == reached
}

test "a bridge doesn't lead to a neighbor that has folded" {
  var journey = between_two()
  hop(edit journey, 2, 390)
  _ = journey.come_down(600.0)
  hop(edit journey, 1, 300)
  expect journey.folded == [2] and find(journey) is none
}
