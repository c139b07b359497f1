import ./forecast { Forecast }
import ./levels { Level }
import ./samples { small_meadow }

const frame = 1.0 / 60.0
const instant = 0.0005
const to_first_stem = Aim { heading: 30, push: 95 }

fn play_out(edit game: Game, step: F64 = frame) -> List<Report> {
  var reports = List<Report>(), waited = 0.0
  while game.phase is not :aiming | :over {
    if game.advance(step) is some(report) { reports.push(report) }
    waited += step
    expect waited < 6.0
  }

  reports
}

type Move = leap(Aim) | cross | drop

fn make(edit game: Game, move: Move) -> Report? {
  match move {
    :leap(aim) => game.leap(aim)
    :cross => game.cross()
    :drop => return game.drop_seed()
  }

  none
}

fn on_first_stem() -> Game {
  var game = Game(small_meadow())
  game.leap(to_first_stem)
  _ = play_out(edit game)
  game
}

// He has brought home two of the three seeds that hung on one stem, and has 28 jumps left.
fn home_with_two() -> Game {
  var trip = Journey(Meadow([(400, 400, 4, 3)], [], [], 900))
  trip.take_off()
  _ = trip.land(Grip { stem: trip.meadow.stems[0], height: 400, side: :right })
  trip.take_off()
  _ = trip.come_down(830.0)
  Game { journey: trip }
}

test "he can't leap again until the stem has stopped moving" {
  var game = Game(small_meadow())
  game.leap(to_first_stem)
  while game.advance(frame) is none { game.leap(to_first_stem) }
  var bends = List<F64>()
  while game.phase is :settling {
    game.leap(to_first_stem)
    _ = game.advance(frame)
    bends.push(game.posture(0).0)
  }

  rest = game.posture(0).0
  expect game.journey.jumps_left == 29
  expect bends.any(bend => bend > rest + 0.1)
  expect bends[bends.size - 10..].all(bend => bend.is_near(rest, 0.02))
}

test "dropping a seed lets the perch rise, and it has to settle again" {
  var game = on_first_stem()
  before = game.posture(0).0
  expect game.drop_seed() is not none and game.phase == :settling
  expect game.drop_seed() is none
  _ = play_out(edit game)
  expect game.posture(0).0 < before
}

test "walking over a bridge costs no jump" {
  var game = Game(Meadow([(400, 340, 3, 0), (580, 340, 5, 0)], [(30, 230)], [], 1000))
  game.cross()
  expect game.phase == :aiming
  game.leap(to_first_stem)
  _ = play_out(edit game)
  game.cross()
  expect play_out(edit game).map(report => report.happening) == [:crossed]
  expect game.journey.perch is :stem(grip) and grip.stem.id == 1
  expect game.journey.jumps_left == 29
}

test "a bridge doesn't lead onto a stem that would fold" {
  var game = Game(Meadow([(400, 340, 3, 0), (580, 340, 2, 0)], [(30, 230)], [], 1000))
  game.leap(to_first_stem)
  expect play_out(edit game).map(report => report.happening) == [:landed(:bridges)]
  expect game.crossing() is none
}

test "a bridge is a dead end if its neighbor would fold, or if it takes his last jump" {
  (thickness, hops, is_dead_end) = each((5, 28, false), (2, 0, true), (5, 29, true))
  var game = Game(Meadow([(400, 340, 3, 0), (580, 340, thickness, 0)], [(30, 230)], [], 1000))
  for _ in 0..hops {
    game.leap(Aim { heading: 0, push: 20 })
    _ = play_out(edit game)
  }

  expect Forecast(game.journey, to_first_stem).is_dead_end == is_dead_end
  game.leap(to_first_stem)
  expect play_out(edit game).map(report => report.happening) == [:landed(:bridges)]
  expect (game.crossing() is none) == is_dead_end
}

test "in any meadow, a leap does what was forecast" (
  level: Level,
  moves: List<(u8, flight.Push, Bool)>,
) {
  set_time_limit(120s)
  var game = Game(level.meadow())
  for (turn, push, drops) in moves {
    if game.phase == :over { return }

    // Most of these headings are forward, so that he gets somewhere.
    aim = Aim { heading: Int(turn) % 80 - 20, push }
    expected = Forecast(game.journey, aim)
    game.leap(aim)
    expect play_out(edit game).first() == expected.report
    is_bridge = expected.report.happening == :landed(:bridges)
    expect expected.is_dead_end == (is_bridge and game.crossing() is none)
    if drops { _ = game.drop_seed() } else { game.cross() }
    _ = play_out(edit game)
    if game.journey.perch is :stem(grip) { expect not game.journey.folded.has(grip.stem.id) }
  }
}
