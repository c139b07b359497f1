import widgets/shortcuts { Command }
import ./focus
import ./keeping
import ./panels/pull_pad
import ./play
import ./rules/sling

pub type Move = left | right | harder | softer | leap | cross | drop | stay | cancel

pub const commands: List<Command<Move>> = [
  Command { id: Move.left, label: "Aim left", keys: "left" },
  Command { id: Move.right, label: "Aim right", keys: "right" },
  Command { id: Move.harder, label: "Push harder", keys: "up" },
  Command { id: Move.softer, label: "Push softer", keys: "down" },
  Command { id: Move.leap, label: "Leap", keys: "space" },
  Command { id: Move.cross, label: "Cross a bridge", keys: "c" },
  Command { id: Move.drop, label: "Drop a seed", keys: "d" },
  Command { id: Move.stay, label: "Stay for winter", keys: "s" },
  Command { id: Move.cancel, label: "Call off a pull", keys: "escape" },
]

var listener = shortcuts.Listener()

pub fn press(event: KeyEvent) {
  if focus.control_keeps(event.key) { return }
  move = @listener.press(event, commands) else return

  // The listener still takes the key, or Escape would stop the reload that's on its way.
  if keeping.is_left_behind { return }

  // Holding a key sweeps the aim, but never spends jumps or seeds, or ends a journey.
  if event.repeat and move is :leap | :cross | :drop | :stay { return }
  match move {
    :left => nudge(-2, 0)
    :right => nudge(2, 0)
    :harder => nudge(0, 2)
    :softer => nudge(0, -2)
    :leap => play.leap()
    :cross => play.cross()
    :drop => play.drop_seed()
    :stay => play.stay()
    :cancel => pull_pad.cancel()
  }
}

fn nudge(degrees: i8, percent: i8) {
  play.take_aim(sling.nudged(play.aim, degrees, percent))
  focus.after_aiming_by_key()
}
