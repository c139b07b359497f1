const sample = Stem { id: 1, x: 100.0, length: 400, thickness: 4, seeds: [] }

test "a stem keeps its root and its length as it bends" {
  shape = sample.shape(bend: each(-1.8, 0.0, 0.6, 1.8))
  var length = 0.0
  for i in 1..shape.points.size { length += shape.points[i - 1].distance_to(shape.points[i]) }
  expect shape.at(0.0) == Point { x: 100.0, y: 0.0 }
  expect length.is_near(400.0, 0.001)
}

test "every seed bends the perch further" {
  grip = Grip { stem: sample, height: 300, side: :right }
  load = each(0..11)
  expect grip.bend(load + 1) > grip.bend(load)
}

test "a bridge lies level at its tip, on the side that he was heading for" {
  shape = Grip { stem: sample, height: 390, side: :left }.shape(0)
  expect shape.at(1.0).x < -120.0
  expect shape.heading(1.0).to_degrees().is_near(-90.0, 10.0)
}

test "he takes hold level with where he touches, and only within reach" {
  share = sample.shape().touch(Point { x: 105.0, y: 210.0 }, 10.0) else panic("no touch")
  expect sample.grip_at(share, :right).height == 210
  expect sample.shape().touch(Point { x: 115.0, y: 210.0 }, 10.0) is none
  expect sample.shape().touch(Point { x: 95.0, y: 415.0 }, 10.0) is none
}
