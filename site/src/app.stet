import ./focus
import ./keeping
import ./keys
import ./panels/controls { Controls }
import ./panels/ending { Ending }
import ./panels/help { Legend }
import ./panels/overview { Overview }
import ./panels/pull_pad { PullPad }
import ./panels/tally { Tally }
import ./panels/tools { Tools }
import ./play
import ./records
import ./rules/levels { star_seeds }
import ./scene/ruler { PageRuler, Ruler }
import ./scene/scene { Scene }
import ./scene/winter { Winter }
import ./sound

with Ruler = PageRuler {}

// Only the first two write a journey or a best harvest, so it's they that have to ask whether this
// copy of the page is up to date.
claim never uses Storage.set except [keeping.keep, records.enter, sound.toggle]

view Page() {
  <main
    class="game light {play.level.name}"
    on.keydown={keys.press(event)}
    on.pointerdown={focus.after_pointer_press()}
  >
    if keeping.is_left_behind {
      <p class="waiting" role="status">"Catching up with your game… If it doesn't come, reload."</p>
    } else {
      <Playing/>
    }
  </main>
}

view Playing() {
  <Scene/>
  <Winter jumps_left={play.trip.jumps_left}/>
  <PullPad/>
  <header>
    <hgroup>
      <h1>"Grasshopper on Bending Stems"</h1>
      <p>"{play.level.title}: get {star_seeds[0]} seeds home before winter"</p>
    </hgroup>
    <div class="board"><Tally/><Overview/></div>
    <Tools/>
    if play.is_aiming and not play.visit.game.has_begun() { <Legend/> }
  </header>
  <Controls/>
  if play.is_over { <Ending/> }
}
