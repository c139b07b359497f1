import icons { Icon }
import widgets/tooltips
import ./meadows { Meadows }

pub view Tools() {
  var shows_meadows = false

  // The focus goes back to the meadow, so that Space leaps and doesn't open the dialog again.
  action close() {
    restart if running

    @shows_meadows = false
    await next_draw()
    Window.focus("pad")
  }

  <div class="tools" on.keydown.space={event.stop_propagation()}>
    <button
      class="icon"
      aria-label="Meadows"
      data-tip="Start over, or change meadow"
      on.click={@shows_meadows = true}
    >
      <Icon name={icons.map}/>
    </button>
  </div>
  <tooltips.Tooltips/>
  if @shows_meadows { <Meadows on.close={close()}/> }
}
