import ./samples { grip, small_meadow }

fn hop(edit journey: Journey, stem: Int, height: Int) -> Report {
  journey.take_off()
  journey.land(grip(stem, height))
}

test "a low landing only bends the stem, and the seeds stay where they are" {
  var journey = Journey(small_meadow())
  expect hop(edit journey, 0, 100) == Report { happening: :landed(:bends), picked: 0, lost: [] }
  expect journey.ledger.count(:on_stem) == 14 and journey.jumps_left == 29
}

test "high on a stiff stem, he picks what he can reach and shakes down the rest" {
  var journey = Journey(small_meadow())
  expected = Report { happening: :landed(:shakes), picked: 2, lost: [2, 3, 4] }
  expect hop(edit journey, 0, 300) == expected
}

test "a bridge keeps the seeds that he can't reach, and he picks them as he crosses" {
  var journey = Journey(small_meadow())
  expect hop(edit journey, 1, 400) == Report { happening: :landed(:bridges), picked: 2, lost: [] }
  expect journey.cross(grip(2, 200)) == Report { happening: :crossed, picked: 2, lost: [] }
  expect journey.jumps_left == 29
}

// He lands with this many seeds on a 5 mm bridge that grew seeds 0 to 3, from the tip down.
fn on_a_bridge(load: Size, height: strength.Height) -> Journey {
  others: List<meadow.Sowing> = List.filled_by(load, i => (700 + i, 100, 6, 1))
  var journey = Journey(Meadow([(400, 500, 5, 4), (600, 500, 5, 0)] + others, [], [], 2000))
  for stem in copy journey.meadow.stems[2..] {
    journey.take_off()
    _ = journey.land(Grip { stem, height: 90, side: :right })
  }

  journey.take_off()
  _ = journey.land(Grip { stem: journey.meadow.stems[0], height, side: :right })
  journey
}

test "on a crossing he picks from the tip down, and is told the first thing that stops him" {
  // Both stems bear 10,000. That's 16 seeds at 380 mm, and 15 at 400 mm. At 400 mm he's within
  // reach of the lowest seed, so he lands with one more.
  (load, from, to, hanging, stopped_by) = each(
    (12, 380, 380, "", none),
    (13, 380, 380, "3", some(Limit.pack)),
    (12, 400, 380, "2", some(Limit.bridge)),
    (13, 400, 400, "1 2", some(Limit.bridge)),
    (13, 380, 400, "2 3", some(Limit.perch)),
  )
  var journey = on_a_bridge(load, from)
  report = journey.cross(Grip { stem: journey.meadow.stems[1], height: to, side: :right })
  expect report.stopped_by == stopped_by and report.lost.is_empty() and journey.folded.is_empty()
  left = [0, 1, 2, 3].filter(seed => journey.ledger.places[seed] == :on_stem)
  expect left.map(seed => "{seed}").join(" ") == hanging
}

test "he leaves the seed that would fold his perch" {
  var journey = Journey(small_meadow())
  expect hop(edit journey, 0, 256).picked == 4

  // Four are within reach, but 6400 / 356 allows a weight of only 17.
  expect hop(edit journey, 1, 356).picked == 3
  expect journey.load() == 7 and journey.folded.is_empty()
}

test "a stem that folds drops its own seeds, and him" {
  var journey = Journey(small_meadow())
  _ = hop(edit journey, 0, 300)
  expected = Report { happening: :landed(:folds), picked: 0, lost: [12, 13] }
  expect hop(edit journey, 3, 280) == expected
  expect journey.folded == [3] and journey.perch == :air and journey.load() == 2
}

test "soil costs a seed, water three and a stone none" {
  (x, left) = each((300.0, 3), (1300.0, 1), (130.0, 4))
  var journey = Journey(small_meadow())
  _ = hop(edit journey, 0, 256)
  journey.take_off()
  _ = journey.come_down(x)
  expect journey.load() == left
}

test "from a puddle he paddles back to the near bank" {
  var journey = Journey(small_meadow())
  journey.take_off()
  expect journey.come_down(1390.0).happening == :grounded(:water)
  expect journey.perch == :ground(1185.0)
}

test "at home, the pack goes into the larder" {
  var journey = Journey(small_meadow())
  _ = hop(edit journey, 0, 256)
  expect journey.drop_seed().lost.size == 1
  journey.take_off()
  _ = journey.come_down(1750.0)
  expect journey.perch == :home and journey.ledger.count(:stored) == 3
}

test "he's told that he left a seed only if there was one to leave" {
  var journey = Journey(small_meadow())
  _ = hop(edit journey, 0, 256)
  expect hop(edit journey, 1, 400) == Report { happening: :landed(:bridges), picked: 2, lost: [] }

  // A seventh seed would fold the tip, but he already has both of those that grew there.
  expect hop(edit journey, 1, 400) == Report { happening: :landed(:bridges), picked: 0, lost: [] }
  expect hop(edit journey, 1, 380)
    == Report { happening: :landed(:bridges), picked: 0, lost: [], stopped_by: :perch }
}

test "he's late beyond 200 mm for each jump but two, and never at home" {
  // The door is at 1730.
  (jumps_left, perch, is_late) = each(
    (5, Perch.ground(1130.0), false),
    (5, Perch.ground(1129.0), true),
    (10, Perch.ground(130.0), false),
    (9, Perch.ground(130.0), true),
    (2, Perch.ground(1689.0), true),
    (1, Perch.ground(1689.0), true),
    (1, Perch.home, false),
  )
  expect Journey { ..Journey(small_meadow()), jumps_left, perch }.is_late() == is_late
}
