import widgets/shortcuts { Command }
import ./keeping
import ./panels/pull_pad
import ./play
import ./rules/sling

pub type Move = left | right | harder | softer | leap | cross | drop | stay | cancel

pub const commands: List<Command<Move>> = [
  Command { id: Move.left, label: "Aim left", keys: "left" },
  Command { id: Move.right, label: "Aim right", keys: "right" },
  Command { id: Move.harder, label: "Push harder", keys: "up" },
  Command { id: Move.softer, label: "Push softer", keys: "down" },
  Command { id: Move.leap, label: "Leap", keys: "space" },
  Command { id: Move.cross, label: "Cross a bridge", keys: "c" },
  Command { id: Move.drop, label: "Drop a seed", keys: "d" },
  Command { id: Move.stay, label: "Stay for winter", keys: "s" },
  Command { id: Move.cancel, label: "Call off a pull", keys: "escape" },
]

var listener = shortcuts.Listener()

pub fn press(event: KeyEvent) {
  if is_for_a_control(event.key) { return }
  move = @listener.press(event, commands) else return

  // The listener still takes the key, or Escape would stop the reload that's on its way.
  if keeping.is_left_behind { return }

  // Holding a key sweeps the aim, but never spends jumps or seeds, or ends a journey.
  if event.repeat and move is :leap | :cross | :drop | :stay { return }
  match move {
    :left => nudge(-2, 0)
    :right => nudge(2, 0)
    :harder => nudge(0, 2)
    :softer => nudge(0, -2)
    :leap => play.leap()
    :cross => play.cross()
    :drop => play.drop_seed()
    :stay => play.stay()
    :cancel => pull_pad.cancel()
  }
}

fn nudge(degrees: i8, percent: i8) {
  play.take_aim(sling.nudged(play.aim, degrees, percent))

  // Space should now leap, and not press whichever button had the focus.
  Window.focus("pad")
}

// A button that has the focus keeps Space, and a slider the arrow keys, until a move disables it.
fn is_for_a_control(key: Str) -> Bool {
  if key == " " { return has_focus("button:enabled") }
  key.starts_with("Arrow") and has_focus("input:enabled")
}

fn has_focus(selector: Str) -> Bool {
  Window.find(selector, "").any(((_, is_focused)) => is_focused)
}

// A click gives a button no focus, so that Space still leaps and doesn't press it again.
pub fn leave_focus(event: PointerEvent) { event.prevent_default() }

// Nor does a button that was tabbed to keep the focus, once the pointer has been pressed.
pub fn move_on() {
  if has_focus("button:not(dialog *)") { Window.focus("pad") }
}
