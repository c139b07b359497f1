import ./rules/game { Game }
import ./rules/meadow { Meadow }
import ./rules/stem { Grip }

fn home_with(count: Size) -> Journey {
  field = Meadow(List.filled_by(count, i => (300 + i, 100, 6, 1)), [], [], 900)
  var trip = Journey(field)
  for stem in field.stems {
    trip.take_off()
    _ = trip.land(Grip { stem, height: 90, side: :right })
  }

  trip.take_off()
  _ = trip.come_down(830.0)
  trip
}

// No seed is left on any stem, so he has had to stay.
fn score_with(count: Size) -> Score? { Game.resume(home_with(count), Map()).score() }

expect verdict(:morning, score_with(7)) == "A hungry winter"
expect verdict(:morning, score_with(8)) == "Just enough"
expect verdict(:morning, score_with(15)) == "A snug winter"

expect summary(:morning, score_with(8), 8)
  == "You stored 8 seeds in 9 jumps. It takes 4 more to earn another star."

expect larder(:night, home_with(16))
  == "You have 16 seeds stored. It takes 2 more to earn another star."

expect larder(:night, home_with(1))
  == "You have 1 seed stored. It takes 7 more to earn a star, and last the winter."

fn news_of(happening: Happening, stopped_by: Limit) -> Text {
  news(:moved([Report { happening, picked: 0, lost: [], stopped_by }]))
}

test "he's told whether it was his pack, the bridge or his perch that had no room" {
  expect news_of(:landed(:bends), :pack) == "The stem bends, and holds. Your pack is full."
  expect news_of(:landed(:bends), :perch)
    == "The stem bends, and holds. One more seed would fold your perch."
  expect news_of(:crossed, :bridge)
    == "Across, without spending a jump. One more seed would have folded the bridge."
}
