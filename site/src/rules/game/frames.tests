import ../samples { small_meadow }

test "a fold tumbles him to the ground, for the one jump" {
  var game = Game(Meadow([(400, 300, 2, 2)], [(30, 230)], [], 1000))
  game.leap(to_first_stem)
  happenings = play_out(edit game).map(report => report.happening)
  expect happenings == [:landed(:folds), :grounded(:soil)]
  expect game.journey.jumps_left == 29 and game.posture(0).1 > 1.5
}

test "the stem that he crosses onto sways, and he waits for it" {
  var game = Game(Meadow([(400, 340, 3, 0), (580, 340, 5, 0)], [(30, 230)], [], 1000))
  game.leap(to_first_stem)
  _ = play_out(edit game)
  game.cross()
  while game.advance(frame) is none {}
  var bends = List<F64>()
  while game.phase is :settling {
    bends.push(game.posture(1).0)
    _ = game.advance(frame)
  }

  rest = game.posture(1).0
  expect bends.size > 30 and bends[0] == 0.0 and bends.any(bend => bend > rest + 0.03)
  expect bends[bends.size - 10..].all(bend => bend.is_near(rest, 0.02))
}

test "any leaps settle, and end the same way on a slow screen" (aims: List<Aim>) {
  var fast = Game(small_meadow()), slow = Game(small_meadow())
  var lost = List<Int>()
  for aim in aims {
    fast.leap(aim)
    slow.leap(aim)
    reports = play_out(edit fast)
    expect reports == play_out(edit slow, step: 0.05)
    for report in reports { lost.extend(report.lost) }
  }

  expect fast.journey == slow.journey
  expect Set.of(lost).size == lost.size and lost.size == fast.journey.ledger.count(:fallen)
}
