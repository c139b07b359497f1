// Calls back on every frame, with the milliseconds since the one before, until its task is stopped.
pub fn each_frame(step: fn(F64)) {
  var last_frame = await Window.next_frame()
  loop {
    now = await Window.next_frame()
    step(now - last_frame)
    last_frame = now
  }
}
