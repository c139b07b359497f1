// The strip along the soil, which says what just happened and has a control for every move.
import ../focus
import ../play
import ../rules/flight { Aim, least_push, widest_heading }
import ../words
import ./ending

pub view Controls() {
  <footer>
    <p role="status">
      {words.news(play.news)}
      if play.trip.perch is :home { " {words.larder(play.level, play.trip)}" }
      if play.crossing is not none { " You can cross from here." }
      if play.is_late { " Time to head home." }
    </p>
    <div class="moves">
      <Sliders/>
      <div class="buttons" on.mousedown={focus.deny_to_button(event)}>
        <button class="leap" disabled={not play.is_aiming} on.click={play.leap()}>
          if play.visit.game.phase is :settling { "Settling…" } else { "Leap" }
        </button>
        <button class="cross" disabled={play.crossing is none} on.click={play.cross()}>
          "Cross bridge"
        </button>
        <DropButton/>
        if play.can_stay {
          <button class="instead" on.click={play.stay()}>"Stay for winter"</button>
        }
        if ending.has_appeared {
          <button class="instead" on.click={ending.show()}>"Show the ending"</button>
        }
      </div>
    </div>
  </footer>
}

// This is idle where another button would be `disabled`, for the reason that focus.stet gives.
view DropButton() {
  live is_idle = not play.is_aiming or play.load == 0

  <button
    class="drop"
    aria-disabled={@is_idle}
    tabindex={focus.tab_index(@is_idle)}
    on.click={play.drop_seed()}
    // Space clicks as it's let go, and by then the stem may have settled.
    on.keydown.space={if @is_idle or event.repeat { event.prevent_default() }}
  >
    "Drop a seed"
  </button>
}

view Sliders() {
  (heading, push) = (play.aim.heading, play.aim.push)
  swallowed = play.trip.swallowed()

  <label>
    <span id="angle">
      "Angle "
      <b>
        if heading == 0 { "straight up" } else { "{heading.abs()}° {play.aim.side().name}" }
      </b>
    </span>
    <input
      type="range"
      aria-label="Angle"
      min={-widest_heading}
      max={widest_heading}
      disabled={not play.is_aiming}
      value={heading}
      on.input={play.take_aim(Aim { ..play.aim, heading: value })}
    />
  </label>
  <label>
    <span id="push">
      "Push "
      <b>"{push}%"</b>
      if swallowed > 0 { <small>" stem takes {swallowed}%"</small> }
    </span>
    <input
      type="range"
      aria-label="Push"
      min={least_push}
      max="100"
      disabled={not play.is_aiming}
      value={push}
      on.input={play.take_aim(Aim { ..play.aim, push: value })}
    />
  </label>
}
