import ./forecast { Forecast }
import ./levels { Level }
import ./samples { perched, small_meadow }
import ./stem { Side }
import ./strength { Thickness }

const frame = 1.0 / 60.0
const instant = 0.0005
const to_first_stem = Aim { heading: 30, push: 95 }

fn play_out(edit game: Game, step: F64 = frame) -> List<Report> {
  var reports = List<Report>(), waited = 0.0
  while game.phase is not :aiming | :over {
    if game.advance(step) is some(report) { reports.push(report) }
    waited += step
    expect waited < 6.0
  }

  reports
}

type Move = leap(Aim) | cross | drop

fn make(edit game: Game, move: Move) -> Report? {
  match move {
    :leap(aim) => game.leap(aim)
    :cross => game.cross()
    :drop => return game.drop_seed()
  }

  none
}

fn on_first_stem() -> Game {
  var game = Game(small_meadow())
  game.leap(to_first_stem)
  _ = play_out(edit game)
  game
}

test "he can't leap again until the stem has stopped moving" {
  var game = Game(small_meadow())
  game.leap(to_first_stem)
  while game.advance(frame) is none { game.leap(to_first_stem) }
  var bends = List<F64>()
  while game.phase is :settling {
    game.leap(to_first_stem)
    _ = game.advance(frame)
    bends.push(game.posture(0).0)
  }

  rest = game.posture(0).0
  expect game.journey.jumps_left == 29
  expect bends.any(bend => bend > rest + 0.1)
  expect bends[bends.size - 10..].all(bend => bend.is_near(rest, 0.02))
}

test "the stem whips away behind him" {
  var game = on_first_stem()
  game.leap(Aim { heading: 30, push: 100 })

  // A swing is at its widest after a quarter of its period, which is about eight frames.
  for _ in 0..8 { _ = game.advance(frame) }
  expect game.posture(0).0 < -0.3
}

test "whichever way he leaps, the stem is kicked the other way" (aim: Aim) {
  var game = on_first_stem()
  before = game.posture(0).0
  game.leap(aim)

  // This is too soon for the stem's own spring to have told.
  _ = game.advance(instant)
  turn = game.posture(0).0 - before
  expect if aim.heading < 0 { turn > 0.0 } else { turn < 0.0 }
}

fn whip_speed(height: Int, push: flight.Push) -> F64 {
  var game = Game { journey: perched(1, height) }
  game.leap(Aim { heading: 30, push })
  -game.sways[1].speed
}

test "the whip is in proportion to the push that the stem swallows" {
  expect whip_speed(200, 100).is_near(2.0 * whip_speed(200, 50), 0.001)

  // This stem takes 14% of a push at 200 mm, and 7% at 50 mm.
  expect whip_speed(200, 100).is_near(2.0 * whip_speed(50, 100), 0.001)
}

test "a stem that he has left swings on while he aims again" {
  var game = Game { journey: perched(1, 390) }
  game.leap(Aim { heading: 135, push: 100 })
  _ = play_out(edit game)
  expect game.phase == :aiming and game.posture(1).0 != 0.0 and not game.is_still()
  for _ in 0..180 { _ = game.advance(frame) }
  expect game.posture(1).0 == 0.0 and game.is_still()
}

test "dropping a seed lets the perch rise, and it has to settle again" {
  var game = on_first_stem()
  before = game.posture(0).0
  expect game.drop_seed() is not none and game.phase == :settling
  expect game.drop_seed() is none
  _ = play_out(edit game)
  expect game.posture(0).0 < before
}

test "a fold tumbles him to the ground, for the one jump" {
  var game = Game(Meadow([(400, 300, 2, 2)], [(30, 230)], [], 1000))
  game.leap(to_first_stem)
  happenings = play_out(edit game).map(report => report.happening)
  expect happenings == [:landed(:folds), :grounded(:soil)]
  expect game.journey.jumps_left == 29 and game.posture(0).1 > 1.5
}

// From a stone in the middle of a meadow, he has just hit a stem to one side of it.
fn just_landed(side: Side, thickness: Thickness) -> Game {
  (heading, x) = if side == :left { (-25, 420) } else { (25, 580) }
  var trip = Journey(Meadow([(x, 400, thickness, 0)], [(400, 600)], [], 1000))
  trip.take_off()
  _ = trip.come_down(500.0)
  var game = Game { journey: trip }
  game.leap(Aim { heading, push: 95 })
  while game.advance(frame) is none {}
  game
}

test "a landing pushes the stem the way that he was going" {
  side = each(Side.left, Side.right)
  var game = just_landed(side, 5)
  _ = game.advance(instant)
  expect side.sign * game.posture(0).0 > 0.0
}

test "he's thrown to the side that the stem folds to" {
  side = each(Side.left, Side.right)
  sign = side.sign
  var game = just_landed(side, 2)
  :flying(tumble, _) = copy game.phase else panic("it didn't fold")
  expect game.posture(0) == (0.0, 0.0)
  _ = play_out(edit game)
  expect sign * game.posture(0).1 > 1.5
  expect game.journey.perch is :ground(landed) and sign * (landed - tumble.arc.at(0.0).x) > 40.0
}

test "walking over a bridge costs no jump" {
  var game = Game(Meadow([(400, 340, 3, 0), (580, 340, 5, 0)], [(30, 230)], [], 1000))
  game.cross()
  expect game.phase == :aiming
  game.leap(to_first_stem)
  _ = play_out(edit game)
  game.cross()
  expect play_out(edit game).map(report => report.happening) == [:crossed]
  expect game.journey.perch is :stem(grip) and grip.stem.id == 1
  expect game.journey.jumps_left == 29
}

test "the stem that he crosses onto sways, and he waits for it" {
  var game = Game(Meadow([(400, 340, 3, 0), (580, 340, 5, 0)], [(30, 230)], [], 1000))
  game.leap(to_first_stem)
  _ = play_out(edit game)
  game.cross()
  while game.advance(frame) is none {}
  var bends = List<F64>()
  while game.phase is :settling {
    bends.push(game.posture(1).0)
    _ = game.advance(frame)
  }

  rest = game.posture(1).0
  expect bends.size > 30 and bends[0] == 0.0 and bends.any(bend => bend > rest + 0.03)
  expect bends[bends.size - 10..].all(bend => bend.is_near(rest, 0.02))
}

fn lean(game: Game, stem: Int) -> F64 { game.posture(stem).0 + game.posture(stem).1 }

test "no move snaps a stem from one shape to another" {
  var game =
    Game(Meadow([(400, 340, 3, 2), (580, 340, 5, 0), (760, 400, 2, 0)], [(30, 230)], [], 1500))
  var happenings = List<journey.Happening>()
  for move in [Move.leap(to_first_stem), :cross, :drop, :leap(Aim { heading: 40, push: 80 })] {
    var drawn = [0, 1, 2].map(stem => lean(game, stem))
    if make(edit game, move) is some(report) { happenings.push(report.happening) }
    while not game.is_still() {
      if game.advance(instant) is some(report) { happenings.push(report.happening) }
      for stem in 0..3 {
        expect lean(game, stem).is_near(drawn[stem], 0.009)
        drawn[stem] = lean(game, stem)
      }
    }
  }

  expect happenings == [:landed(:bridges), :crossed, :dropped, :landed(:folds), :grounded(:soil)]
}

test "a bridge doesn't lead onto a stem that would fold" {
  var game = Game(Meadow([(400, 340, 3, 0), (580, 340, 2, 0)], [(30, 230)], [], 1000))
  game.leap(to_first_stem)
  expect play_out(edit game).map(report => report.happening) == [:landed(:bridges)]
  expect game.crossing() is none
}

test "a bridge is a dead end if its neighbor would fold, or if it takes his last jump" {
  (thickness, hops, is_dead_end) = each((5, 28, false), (2, 0, true), (5, 29, true))
  var game = Game(Meadow([(400, 340, 3, 0), (580, 340, thickness, 0)], [(30, 230)], [], 1000))
  for _ in 0..hops {
    game.leap(Aim { heading: 0, push: 20 })
    _ = play_out(edit game)
  }

  expect Forecast(game.journey, to_first_stem).is_dead_end == is_dead_end
  game.leap(to_first_stem)
  expect play_out(edit game).map(report => report.happening) == [:landed(:bridges)]
  expect (game.crossing() is none) == is_dead_end
}

test "winter comes after the last jump, which can still take him home" {
  (heading, gets_home) = each((0, false), (45, true))
  var game = Game(Meadow([], [], [], 600))
  for _ in 0..29 {
    game.leap(Aim { heading: 0, push: 20 })
    _ = play_out(edit game)
  }

  expect game.phase == :aiming
  game.leap(Aim { heading, push: 100 })
  expect game.is_under_way()
  _ = play_out(edit game)
  expect not game.is_under_way()
  expect game.phase == :over and (game.journey.perch == :home) == gets_home
}

test "any leaps settle, and end the same way on a slow screen" (aims: List<Aim>) {
  var fast = Game(small_meadow()), slow = Game(small_meadow())
  var lost = List<Int>()
  for aim in aims {
    fast.leap(aim)
    slow.leap(aim)
    reports = play_out(edit fast)
    expect reports == play_out(edit slow, step: 0.05)
    for report in reports { lost.extend(report.lost) }
  }

  expect fast.journey == slow.journey
  expect Set.of(lost).size == lost.size and lost.size == fast.journey.harvest.count(:fallen)
}

test "in any meadow, a leap does what was forecast" (
  level: Level,
  moves: List<(u8, flight.Push, Bool)>,
) {
  set_time_limit(120s)
  var game = Game(level.meadow())
  for (turn, push, drops) in moves {
    if game.phase == :over { return }

    // Most of these headings are forward, so that he gets somewhere.
    aim = Aim { heading: Int(turn) % 80 - 20, push }
    expected = Forecast(game.journey, aim)
    game.leap(aim)
    expect play_out(edit game).first() == expected.report
    is_bridge = expected.report.happening == :landed(:bridges)
    expect expected.is_dead_end == (is_bridge and game.crossing() is none)
    if drops { _ = game.drop_seed() } else { game.cross() }
    _ = play_out(edit game)
    if game.journey.perch is :stem(grip) { expect not game.journey.folded.has(grip.stem.id) }
  }
}

// He has brought home two of the three seeds that hung on one stem, and has 28 jumps left.
fn home_with_two() -> Game {
  var trip = Journey(Meadow([(400, 400, 4, 3)], [], [], 900))
  trip.take_off()
  _ = trip.land(Grip { stem: trip.meadow.stems[0], height: 400, side: :right })
  trip.take_off()
  _ = trip.come_down(830.0)
  Game { journey: trip }
}

test "he earns nothing at the door until he stays, which is free" {
  var game = home_with_two()
  expect game.score() is none and game.is_under_way() and game.drop_seed() is none
  game.stay()
  expect game.score() == Score { seeds: 2, jumps: 2 } and not game.is_under_way()
}

test "each hop at home costs a jump, until there are too few for a trip" {
  var game = home_with_two()
  for _ in 0..27 {
    expect game.can_stay()
    game.leap(Aim { heading: 0, push: 15 })
    game.stay()
    _ = play_out(edit game)
  }

  expect game.score() == Score { seeds: 2, jumps: 29 }
}

test "on any trips from home, he stores just what he brings, and earns it only by staying" (
  moves: List<(Aim, Bool)>,
) {
  var game = home_with_two(), brought = 2
  for (aim, stays) in moves {
    if game.phase == :over { break }
    expect game.score() is none
    carried = game.journey.load()
    game.leap(aim)
    if play_out(edit game).last()?.happening == :grounded(:home) { brought += carried }
    expect game.journey.stored() == brought
    if stays { game.stay() }
  }

  if game.score() is some(earned) {
    expect earned.seeds == brought and game.journey.perch == :home
  }
}

// At every frame of the move, skipping the rest leaves the game just as playing it out does.
fn expect_skipping_to_match(edit game: Game) {
  var played = copy game
  while not played.is_still() { _ = played.advance(frame) }
  loop {
    var skipped = copy game
    skipped.finish_move()
    expect skipped == played
    if game.phase is :aiming | :over { return }
    _ = game.advance(0.05)
  }
}

test "a landing, a crossing, a drop and a fold can each be skipped from any frame" {
  var game =
    Game(Meadow([(400, 340, 3, 2), (580, 340, 5, 0), (760, 400, 2, 0)], [(30, 230)], [], 1500))
  for move in [Move.leap(to_first_stem), :cross, :drop, :leap(Aim { heading: 40, push: 80 })] {
    _ = make(edit game, move)
    expect game.phase != :aiming
    expect_skipping_to_match(edit game)
  }

  expect game.journey.folded == [2]
}

test "any moves from home can be skipped from any frame" (moves: List<Move>) {
  var game = home_with_two()
  for move in moves {
    _ = make(edit game, move)
    expect_skipping_to_match(edit game)
  }
}
