import ../samples { perched }
import ../strength { Thickness }

test "the stem whips away behind him" {
  var game = on_first_stem()
  game.leap(Aim { heading: 30, push: 100 })

  // A swing is at its widest after a quarter of its period, which is about eight frames.
  for _ in 0..8 { _ = game.advance(frame) }
  expect game.posture(0).0 < -0.3
}

test "whichever way he leaps, the stem is kicked the other way" (aim: Aim) {
  var game = on_first_stem()
  before = game.posture(0).0
  game.leap(aim)

  // This is too soon for the stem's own spring to have told.
  _ = game.advance(instant)
  turn = game.posture(0).0 - before
  expect if aim.heading < 0 { turn > 0.0 } else { turn < 0.0 }
}

fn whip_speed(height: Int, push: flight.Push) -> F64 {
  var game = Game { journey: perched(1, height) }
  game.leap(Aim { heading: 30, push })
  -game.sways[1].speed
}

test "the whip is in proportion to the push that the stem swallows" {
  expect whip_speed(200, 100).is_near(2.0 * whip_speed(200, 50), 0.001)

  // This stem takes 14% of a push at 200 mm, and 7% at 50 mm.
  expect whip_speed(200, 100).is_near(2.0 * whip_speed(50, 100), 0.001)
}

test "a stem that he has left swings on while he aims again" {
  var game = Game { journey: perched(1, 390) }
  game.leap(Aim { heading: 135, push: 100 })
  _ = play_out(edit game)
  expect game.phase == :aiming and game.posture(1).0 != 0.0 and not game.is_still()
  for _ in 0..180 { _ = game.advance(frame) }
  expect game.posture(1).0 == 0.0 and game.is_still()
}

// From a stone in the middle of a meadow, he has just hit a stem to one side of it.
fn just_landed(side: Side, thickness: Thickness) -> Game {
  (heading, x) = if side == :left { (-25, 420) } else { (25, 580) }
  var trip = Journey(Meadow([(x, 400, thickness, 0)], [(400, 600)], [], 1000))
  trip.take_off()
  _ = trip.come_down(500.0)
  var game = Game { journey: trip }
  game.leap(Aim { heading, push: 95 })
  while game.advance(frame) is none {}
  game
}

test "a landing pushes the stem the way that he was going" {
  side = each(Side.left, Side.right)
  var game = just_landed(side, 5)
  _ = game.advance(instant)
  expect side.sign * game.posture(0).0 > 0.0
}

test "he's thrown to the side that the stem folds to" {
  side = each(Side.left, Side.right)
  sign = side.sign
  var game = just_landed(side, 2)
  :flying(tumble, _) = copy game.phase else panic("it didn't fold")
  expect game.posture(0) == (0.0, 0.0)
  _ = play_out(edit game)
  expect sign * game.posture(0).1 > 1.5
  expect game.journey.perch is :ground(landed) and sign * (landed - tumble.arc.at(0.0).x) > 40.0
}

fn lean(game: Game, stem: Int) -> F64 { game.posture(stem).0 + game.posture(stem).1 }

test "no move snaps a stem from one shape to another" {
  var game =
    Game(Meadow([(400, 340, 3, 2), (580, 340, 5, 0), (760, 400, 2, 0)], [(30, 230)], [], 1500))
  var happenings = List<journey.Happening>()
  for move in [Move.leap(to_first_stem), :cross, :drop, :leap(Aim { heading: 40, push: 80 })] {
    var drawn = [0, 1, 2].map(stem => lean(game, stem))
    if make(edit game, move) is some(report) { happenings.push(report.happening) }
    while not game.is_still() {
      if game.advance(instant) is some(report) { happenings.push(report.happening) }
      for stem in 0..3 {
        expect lean(game, stem).is_near(drawn[stem], 0.009)
        drawn[stem] = lean(game, stem)
      }
    }
  }

  expect happenings == [:landed(:bridges), :crossed, :dropped, :landed(:folds), :grounded(:soil)]
}
