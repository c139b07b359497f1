import icons { Icon }
import widgets/tooltips
import ../keys
import ../play
import ../sound
import ./giving_up { GivingUp }
import ./help { Help }
import ./meadows { Meadows }

type Sheet = meadows | help

pub view Tools() {
  var open: Sheet? = none

  // The focus goes back to the meadow, so that Space leaps and doesn't open the dialog again.
  action close() {
    restart if running

    @open = none
    await next_draw()
    Window.focus("pad")
  }

  <div class="tools" on.mousedown={keys.leave_focus(event)}>
    <button
      class="icon"
      aria-label="Meadows"
      data-tip="Start over, or change meadow"
      on.click={@open = :meadows}
    >
      <Icon name={icons.map}/>
    </button>
    <button class="icon" aria-label="How to play" data-tip="How to play" on.click={@open = :help}>
      <Icon name={icons.circle_question_mark}/>
    </button>
    <button
      class="icon"
      aria-label="Sound"
      aria-pressed={sound.is_on}
      data-tip="Sound"
      on.click={sound.toggle()}
    >
      <Icon name={if sound.is_on { icons.volume_2 } else { icons.volume_x }}/>
    </button>
  </div>
  <tooltips.Tooltips/>
  if @open == :help { <Help on.close={close()}/> }
  if @open == :meadows { <Meadows on.close={close()}/> }
  if play.question is some(wanted) { <GivingUp wanted={wanted} on.close={close()}/> }
}
