import ./forecast { Forecast }
import ./levels { Level }
import ./samples { small_meadow }

const frame = 1.0 / 60.0
const to_first_stem = Aim { heading: 30, push: 95 }

fn play_out(edit game: Game, step: F64 = frame) -> List<Report> {
  var reports = List<Report>(), waited = 0.0
  while game.phase is not :aiming | :over {
    if game.advance(step) is some(report) { reports.push(report) }
    waited += step
    expect waited < 6.0
  }

  reports
}

fn on_first_stem() -> Game {
  var game = Game(small_meadow())
  game.leap(to_first_stem)
  _ = play_out(edit game)
  game
}

test "he can't leap again until the stem has stopped moving" {
  var game = Game(small_meadow())
  game.leap(to_first_stem)
  while game.advance(frame) is none { game.leap(to_first_stem) }
  var bends = List<F64>()
  while game.phase is :settling {
    game.leap(to_first_stem)
    _ = game.advance(frame)
    bends.push(game.posture(0).0)
  }

  rest = game.posture(0).0
  expect game.journey.jumps_left == 29
  expect bends.any(bend => bend > rest + 0.1)
  expect bends[bends.size - 10..].all(bend => bend.is_near(rest, 0.02))
}

test "the stem whips away behind him" {
  var game = on_first_stem()
  game.leap(Aim { heading: 30, push: 100 })

  // A swing is at its widest after a quarter of its period, which is about eight frames.
  for _ in 0..8 { _ = game.advance(frame) }
  expect game.posture(0).0 < -0.3
}

test "dropping a seed lets the perch rise, and it has to settle again" {
  var game = on_first_stem()
  before = game.posture(0).0
  expect game.drop_seed() is not none and game.phase == :settling
  expect game.drop_seed() is none
  _ = play_out(edit game)
  expect game.posture(0).0 < before
}

test "a fold tumbles him to the ground, for the one jump" {
  var game = Game(Meadow([(400, 300, 2, 2)], [(30, 230)], [], 1000))
  game.leap(to_first_stem)
  happenings = play_out(edit game).map(report => report.happening)
  expect happenings == [:landed(:folds), :grounded(:soil)]
  expect game.journey.jumps_left == 29 and game.posture(0).1 > 1.5
}

test "walking over a bridge costs no jump" {
  var game = Game(Meadow([(400, 340, 3, 0), (580, 340, 5, 0)], [(30, 230)], [], 1000))
  game.cross()
  expect game.phase == :aiming
  game.leap(to_first_stem)
  _ = play_out(edit game)
  game.cross()
  expect play_out(edit game).map(report => report.happening) == [:crossed]
  expect game.journey.perch is :stem(grip) and grip.stem.id == 1
  expect game.journey.jumps_left == 29
}

test "a bridge doesn't lead onto a stem that would fold" {
  var game = Game(Meadow([(400, 340, 3, 0), (580, 340, 2, 0)], [(30, 230)], [], 1000))
  game.leap(to_first_stem)
  expect play_out(edit game).map(report => report.happening) == [:landed(:bridges)]
  expect game.crossing() is none
}

test "winter comes after the last jump, which can still take him home" {
  (heading, gets_home) = each((0, false), (45, true))
  var game = Game(Meadow([], [], [], 600))
  for _ in 0..29 {
    game.leap(Aim { heading: 0, push: 20 })
    _ = play_out(edit game)
  }

  expect game.phase == :aiming
  game.leap(Aim { heading, push: 100 })
  _ = play_out(edit game)
  expect game.phase == :over and (game.journey.perch == :home) == gets_home
}

test "any leaps settle, and end the same way on a slow screen" (aims: List<Aim>) {
  var fast = Game(small_meadow()), slow = Game(small_meadow())
  var lost = List<Int>()
  for aim in aims {
    fast.leap(aim)
    slow.leap(aim)
    reports = play_out(edit fast)
    expect reports == play_out(edit slow, step: 0.05)
    for report in reports { lost.extend(report.lost) }
  }

  expect fast.journey == slow.journey
  expect Set.of(lost).size == lost.size and lost.size == fast.journey.harvest.count(:fallen)
}

test "in any meadow, a leap does what was forecast" (
  level: Level,
  moves: List<(u8, flight.Push, Bool)>,
) {
  set_time_limit(120s)
  var game = Game(level.meadow())
  for (turn, push, drops) in moves {
    if game.phase == :over { return }

    // Most of these headings are forward, so that he gets somewhere.
    aim = Aim { heading: Int(turn) % 80 - 20, push }
    expected = Forecast(game.journey, aim).report
    game.leap(aim)
    expect play_out(edit game).first() == expected
    if drops { _ = game.drop_seed() } else { game.cross() }
    _ = play_out(edit game)
    if game.journey.perch is :stem(grip) { expect not game.journey.folded.has(grip.stem.id) }
  }
}
