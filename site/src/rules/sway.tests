test "a sway counts as settled within three seconds, and hardly moves after that" (
  tilt: i8,
  kick: i8,
) {
  // These go past the bend of a fold, and the kick of the hardest leap.
  var sway = Sway { offset: F64(tilt) / 32.0, speed: F64(kick) / 4.0 }
  frames_a_second = each(20, 60, 240)
  var has_counted = false
  for _ in 0..3 * frames_a_second {
    sway.advance(1.0 / F64(frames_a_second))
    if sway.has_settled() { has_counted = true }

    // That's under a degree at the tip.
    if has_counted { expect sway.offset.abs() < 0.012 }
  }

  expect has_counted
}
