test "the camera keeps him in the window, from the first stone to the door" {
  focus = Point { x: each(20.0, 1500.0, 3450.0), y: each(0.0, 700.0) }
  frame = Frame(each((360, 640), (844, 390), (2560, 1080)), focus, 3520.0)
  expect 0.0 < focus.x - frame.corner.x < frame.width
  expect 0.0 <= focus.y - frame.corner.y < frame.sky
}
