import icons { Icon }
import widgets/tooltips
import ../focus
import ../play
import ../sound
import ./giving_up { GivingUp }
import ./help { Help }
import ./meadows { Meadows }

type Sheet = meadows | help

pub view Tools() {
  var open: Sheet? = none

  fn close() {
    @open = none
    focus.after_dialog()
  }

  <div class="tools" on.mousedown={focus.deny_to_button(event)}>
    <button
      class="icon"
      aria-label="Meadows"
      data-tip="Start over, or change meadow"
      on.click={@open = :meadows}
    >
      <Icon name={icons.map}/>
    </button>
    <button class="icon" aria-label="How to play" data-tip="How to play" on.click={@open = :help}>
      <Icon name={icons.circle_question_mark}/>
    </button>
    <button
      class="icon"
      aria-label="Sound"
      aria-pressed={sound.is_on}
      data-tip="Sound"
      on.click={sound.toggle()}
    >
      <Icon name={if sound.is_on { icons.volume_2 } else { icons.volume_x }}/>
    </button>
  </div>
  <tooltips.Tooltips/>
  if @open == :help { <Help on.close={close()}/> }
  if @open == :meadows { <Meadows on.close={close()}/> }
  if play.question is some(wanted) { <GivingUp wanted={wanted} on.close={close()}/> }
}
