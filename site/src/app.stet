import ./keys
import ./panels/controls { Controls }
import ./panels/ending { Ending }
import ./panels/help { Legend }
import ./panels/overview { Overview }
import ./panels/pull_pad { PullPad }
import ./panels/tally { Tally }
import ./panels/tools { Tools }
import ./play
import ./rules/levels { star_seeds }
import ./scene/scene { Scene }
import ./scene/winter { Winter }

view Page() {
  <main class="game light {play.level.name}" on.keydown={keys.press(event)}>
    <Scene/>
    <Winter jumps_left={play.trip.jumps_left}/>
    <PullPad/>
    <header>
      <hgroup>
        <h1>"Grasshopper on Bending Stems"</h1>
        <p>"{play.level.title}: get {star_seeds[0]} seeds home before winter"</p>
      </hgroup>
      <div class="board"><Tally/><Overview/></div>
      <Tools/>
    </header>
    if play.is_aiming and not play.current.has_begun() { <Legend/> }
    <Controls/>
    if play.is_over { <Ending/> }
  </main>
}
