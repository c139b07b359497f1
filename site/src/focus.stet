// This is the whole rule for who has the focus, and so for what a key does.
//
// 1. The keys play the game, except that a focused button keeps Space, and a focused slider the
//    arrow keys. A control that's disabled keeps neither.
// 2. Tab gives the focus to any control. A click gives it to a slider, but not to a button.
// 3. The focus goes back to the pad when the player aims by a key, presses the pointer while a
//    button has it, or closes Meadows, How to play or the question about giving up.
// 4. While a move plays out, the sliders, Leap and "Cross bridge" are disabled and lose the focus.
//    "Drop a seed" is only ever idle, and keeps it, so that a second Space can't spend a jump.
// 5. An open dialog has every key. The ending gives the focus back to where it was.

// This is the sheet over the meadow, which has the focus when no control should.
pub const pad_id = "pad"

pub fn control_keeps(key: Str) -> Bool {
  if key == " " { return is_on("button:enabled") }
  key.starts_with("Arrow") and is_on("input:enabled")
}

// This handles a mouse's press on the buttons, which would otherwise focus one of them.
pub fn deny_to_button(event: PointerEvent) { event.prevent_default() }

pub fn after_aiming_by_key() { return_to_pad() }

pub fn after_pointer_press() {
  if is_on("button:not(dialog *)") { return_to_pad() }
}

// The dialog has to go first, since it gives the focus back to the button that opened it.
pub action after_dialog() {
  restart if running

  await next_draw()
  return_to_pad()
}

// An idle button can keep the focus, but Tab passes it by, as it does a disabled one.
pub fn tab_index(is_idle: Bool) -> Int {
  if is_idle { -1 } else { 0 }
}

fn return_to_pad() { Window.focus(pad_id) }

fn is_on(selector: Str) -> Bool {
  Window.find(selector, "").any(((_, is_focused)) => is_focused)
}
