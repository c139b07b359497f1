// A clear sheet over the meadow. Press anywhere on it, pull back, and let go to leap.
import ../focus
import ../play
import ../rules/flight { Aim }
import ../rules/sling

data Pull { pointer: Int, x: F64, y: F64, dx: F64 = 0.0, dy: F64 = 0.0, earlier_aim: Aim }

var held: Pull? = none

// A pull belongs to the perch that it began on, and mustn't leap from behind a question.
// A release in another window is never heard.
task let_go {
  restart on play.is_aiming, play.question

  @held = none
  loop {
    await Window.wait_for(["blur"])
    cancel()
  }
}

pub fn cancel() {
  pull = @held.take() else return
  play.take_aim(pull.earlier_aim)
}

fn press(event: PointerEvent) {
  if not play.is_aiming or event.button != 0 or @held is not none { return }
  @held = Pull { pointer: event.id, x: event.x, y: event.y, earlier_aim: play.aim }
}

fn drag(event: PointerEvent) {
  pull = @held else return
  if pull.pointer != event.id { return }
  (dx, dy) = (event.x - pull.x, event.y - pull.y)
  play.take_aim(sling.aim(dx, dy) else pull.earlier_aim)
  @held = Pull { ..pull, dx, dy }
}

fn release(event: PointerEvent) {
  pull = @held else return
  if pull.pointer != event.id { return }
  if sling.aim(pull.dx, pull.dy) is not none { play.leap() }
  @held = none
}

// A finger or a pen that rests asks for the menu too, and would lose its pull if that opened.
fn ask_for_menu(event: PointerEvent) {
  if event.touch or event.pen { event.prevent_default() } else { cancel() }
}

pub view PullPad() {
  <svg
    id={focus.pad_id}
    tabindex="-1"
    role="img"
    aria-label="Pull back and let go, or aim with the arrow keys and press Space"
    class.ready={play.is_aiming}
    on.pointerdown={press(event)}
    on.pointermove={drag(event)}
    on.pointerup={release(event)}
    on.pointercancel={cancel()}
    on.contextmenu={ask_for_menu(event)}
  >
    if @held is some(pull) {
      <g class="band" transform="translate({pull.x} {pull.y})">
        <circle class="limit" r={sling.full_pull}/>
        <circle r="18"/>
        <line x2={pull.dx} y2={pull.dy}/>
        <circle class="knob" cx={pull.dx} cy={pull.dy} r="9"/>
      </g>
    }
  </svg>
}
