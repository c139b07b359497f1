import ./rules/meadow { Meadow }
import ./rules/stem { Grip }

fn home_with(count: Size) -> Journey {
  field = Meadow(List.filled_by(count, i => (300 + i, 100, 6, 1)), [], [], 900)
  var trip = Journey(field)
  for stem in field.stems {
    trip.take_off()
    _ = trip.land(Grip { stem, height: 90, side: :right })
  }

  trip.take_off()
  _ = trip.come_down(830.0)
  trip
}

expect verdict(home_with(7)) == "A hungry winter"
expect verdict(home_with(8)) == "Just enough"
expect verdict(home_with(15)) == "A snug winter"
expect summary(home_with(8)) == "You stored 8 seeds in 9 jumps. It takes 12 to earn another star."

test "he's told whether it was his pack or his perch that had no room" {
  report = Report { happening: :landed(:bends), picked: 0, lost: [], is_laden: true }
  expect news(report, 16) == "The stem bends, and holds. Your pack is full."
  expect news(report, 15) == "The stem bends, and holds. One more seed would fold your perch."
}
