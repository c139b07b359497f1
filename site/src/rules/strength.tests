test "thickness, height and load can each turn a bend into a fold" {
  expect response(3, 400, 200, 8) == :bends
  expect response(2, 400, 200, 8) == :folds
  expect response(3, 400, 201, 8) == :folds
  expect response(3, 400, 200, 9) == :folds
}

test "a high landing shakes a stiff stem, until he's heavy enough to bow it" {
  expect response(5, 450, 299, 0) == :bends
  expect response(5, 450, 300, 9) == :shakes
  expect response(5, 450, 300, 10) == :bridges
}

test "a stem swallows more of the push the harder it's strained" {
  expect swallowed(6, 0, 0) == 5
  expect swallowed(4, 320, 0) == 20
  expect swallowed(4, 320, 10) == 35
}

expect highest_hold(3, 0) == 360
expect highest_hold(3, 16) == 138
