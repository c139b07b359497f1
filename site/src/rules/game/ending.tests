test "winter comes after the last jump, which can still take him home" {
  (heading, gets_home) = each((0, false), (45, true))
  var game = Game(Meadow([], [], [], 600))
  for _ in 0..29 {
    game.leap(Aim { heading: 0, push: 20 })
    _ = play_out(edit game)
  }

  expect game.phase == :aiming
  game.leap(Aim { heading, push: 100 })
  expect game.is_under_way()
  _ = play_out(edit game)
  expect not game.is_under_way()
  expect game.phase == :over and (game.journey.perch == :home) == gets_home
}

test "he earns nothing at the door until he stays, which is free" {
  var game = home_with_two()
  expect game.score() is none and game.is_under_way() and game.drop_seed() is none
  game.stay()
  expect game.score() == Score { seeds: 2, jumps: 2 } and not game.is_under_way()
}

test "each hop at home costs a jump, until there are too few for a trip" {
  var game = home_with_two()
  for _ in 0..27 {
    expect game.can_stay()
    game.leap(Aim { heading: 0, push: 15 })
    game.stay()
    _ = play_out(edit game)
  }

  expect game.score() == Score { seeds: 2, jumps: 29 }
}

test "on any trips from home, he stores just what he brings, and earns it only by staying" (
  moves: List<(Aim, Bool)>,
) {
  var game = home_with_two(), brought = 2
  for (aim, stays) in moves {
    if game.phase == :over { break }
    expect game.score() is none
    carried = game.journey.load()
    game.leap(aim)
    if play_out(edit game).last()?.happening == :grounded(:home) { brought += carried }
    expect game.journey.stored() == brought
    if stays { game.stay() }
  }

  if game.score() is some(earned) {
    expect earned.seeds == brought and game.journey.perch == :home
  }
}
