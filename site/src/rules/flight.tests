import ./meadow { Meadow }
import ./samples { perched, small_meadow }

const straight_up = Aim { heading: 0, push: 100 }

fn rise(flight: Flight) -> F64 {
  var top = 0.0
  for point in flight.arc.points { top = max(top, point.y) }
  top - flight.arc.at(0.0).y
}

test "a stone gives back the whole push" {
  // He rises by the square of his speed, over twice the gravity.
  expect rise(leap(Journey(small_meadow()), straight_up)).is_near(290.9, 0.1)
}

test "a stem swallows part of the push" {
  // The strain is 31%, so 14% is swallowed, and he leaves at 688.
  expect rise(leap(perched(1, 200), straight_up)).is_near(215.2, 0.1)
}

test "seeds weigh down a leap" {
  var journey = perched(0, 256)
  journey.take_off()
  _ = journey.come_down(130.0)
  expect journey.load() == 4
  expect rise(leap(journey, straight_up)).is_near(268.1, 0.1)
}

test "he grabs the first stem in his way, but not the one he's leaving" {
  flight = leap(perched(1, 150), Aim { heading: -50, push: 90 })
  expect flight.landing is :stem(found) and found.stem.id == 0 and found.side == :left
}

test "leaping back from a bridge, he clears the place where it will stand again" {
  var journey = Journey(Meadow([(600, 340, 3, 0)], [], [], 1000))
  bridge = copy journey.meadow.stems[0]
  journey.take_off()
  _ = journey.land(Grip { stem: bridge, height: 300, side: :right })
  flight = leap(journey, Aim { heading: -65, push: 100 })
  expect flight.arc.points.any(point => bridge.shape().touch(point, grasp) is not none)
  expect flight.arc.at(1.0).x < 500.0
}

test "a hop straight up climbs his own stem" {
  flight = leap(perched(2, 60), Aim { heading: -3, push: 80 })
  expect flight.landing is :stem(found) and found.stem.id == 2 and found.height > 200
}

test "a folded stem can't be grabbed" {
  var journey = perched(3, 280)
  _ = journey.come_down(1000.0)
  expect leap(journey, Aim { heading: 45, push: 70 }).landing is :ground(x) and x > 1200.0
}

test "every leap ends inside the meadow, within three seconds" (aim: Aim) {
  flight = leap(perched(1, 390), aim)
  expect flight.seconds() < 3.0
  expect flight.arc.points.all(point => 0.0 < point.x < 1800.0 and point.y >= 0.0)
}
