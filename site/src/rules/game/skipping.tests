// At every frame of the move, skipping the rest leaves the game just as playing it out does.
fn expect_skipping_to_match(edit game: Game) {
  var played = copy game
  while not played.is_still() { _ = played.advance(frame) }
  loop {
    var skipped = copy game
    skipped.finish_move()
    expect skipped == played
    if game.phase is :aiming | :over { return }
    _ = game.advance(0.05)
  }
}

test "a landing, a crossing, a drop and a fold can each be skipped from any frame" {
  var game =
    Game(Meadow([(400, 340, 3, 2), (580, 340, 5, 0), (760, 400, 2, 0)], [(30, 230)], [], 1500))
  for move in [Move.leap(to_first_stem), :cross, :drop, :leap(Aim { heading: 40, push: 80 })] {
    _ = make(edit game, move)
    expect game.phase != :aiming
    expect_skipping_to_match(edit game)
  }

  expect game.journey.folded == [2]
}

test "any moves from home can be skipped from any frame" (moves: List<Move>) {
  var game = home_with_two()
  for move in moves {
    _ = make(edit game, move)
    expect_skipping_to_match(edit game)
  }
}
