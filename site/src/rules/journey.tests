import ./samples { grip, small_meadow }

fn hop(edit journey: Journey, stem: Int, height: Int) -> Report {
  journey.take_off()
  journey.land(grip(stem, height))
}

test "a low landing only bends the stem, and the seeds stay where they are" {
  var journey = Journey(small_meadow())
  expect hop(edit journey, 0, 100) == Report { happening: :landed(:bends), picked: 0, lost: [] }
  expect journey.harvest.count(:on_stem) == 14 and journey.jumps_left == 29
}

test "high on a stiff stem, he picks what he can reach and shakes down the rest" {
  var journey = Journey(small_meadow())
  expected = Report { happening: :landed(:shakes), picked: 2, lost: [2, 3, 4] }
  expect hop(edit journey, 0, 300) == expected
}

test "a bridge keeps the seeds that he can't reach, and he picks them as he crosses" {
  var journey = Journey(small_meadow())
  expect hop(edit journey, 1, 400) == Report { happening: :landed(:bridges), picked: 2, lost: [] }
  expect journey.cross(grip(2, 200)) == Report { happening: :crossed, picked: 2, lost: [] }
  expect journey.jumps_left == 29
}

test "he leaves the seed that would fold his perch" {
  var journey = Journey(small_meadow())
  expect hop(edit journey, 0, 256).picked == 4

  // Four are within reach, but 6400 / 356 allows a weight of only 17.
  expect hop(edit journey, 1, 356).picked == 3
  expect journey.load() == 7 and journey.folded.is_empty()
}

test "a stem that folds drops its own seeds, and him" {
  var journey = Journey(small_meadow())
  _ = hop(edit journey, 0, 300)
  expected = Report { happening: :landed(:folds), picked: 0, lost: [12, 13] }
  expect hop(edit journey, 3, 280) == expected
  expect journey.folded == [3] and journey.perch == :air and journey.load() == 2
}

test "soil costs a seed, water three and a stone none" {
  (x, left) = each((300.0, 3), (1300.0, 1), (130.0, 4))
  var journey = Journey(small_meadow())
  _ = hop(edit journey, 0, 256)
  journey.take_off()
  _ = journey.come_down(x)
  expect journey.load() == left
}

test "from a puddle he paddles back to the near bank" {
  var journey = Journey(small_meadow())
  journey.take_off()
  expect journey.come_down(1390.0).happening == :grounded(:water)
  expect journey.perch == :ground(1185.0)
}

test "at home, the pack goes into the larder" {
  var journey = Journey(small_meadow())
  _ = hop(edit journey, 0, 256)
  expect journey.drop_seed().lost.size == 1
  journey.take_off()
  _ = journey.come_down(1750.0)
  expect journey.perch == :home and journey.harvest.count(:stored) == 3
}

test "he's told that he left a seed only if there was one to leave" {
  var journey = Journey(small_meadow())
  _ = hop(edit journey, 0, 256)
  expect hop(edit journey, 1, 400) == Report { happening: :landed(:bridges), picked: 2, lost: [] }

  // A seventh seed would fold the tip, but he already has both of those that grew there.
  expect hop(edit journey, 1, 400) == Report { happening: :landed(:bridges), picked: 0, lost: [] }
  expect hop(edit journey, 1, 380)
    == Report { happening: :landed(:bridges), picked: 0, lost: [], is_laden: true }
}
