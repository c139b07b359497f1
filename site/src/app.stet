import ./keys
import ./panels/controls { Controls }
import ./panels/ending { Ending }
import ./panels/help { Legend }
import ./panels/pull_pad { PullPad }
import ./panels/tally { Tally }
import ./panels/tools { Tools }
import ./play
import ./rules/levels { star_seeds }
import ./scene/scene { Scene }

view Page() {
  <main class="game light {play.level.name}" on.keydown={keys.press(event)}>
    <Scene/>
    <PullPad/>
    <header>
      <hgroup>
        <h1>"Grasshopper on Bending Stems"</h1>
        <p>"{play.level.title}: get {star_seeds[0]} seeds home before winter"</p>
      </hgroup>
      <Tally/>
      <Tools/>
    </header>
    if play.news is none and play.is_aiming { <Legend/> }
    <Controls/>
    if play.current.phase is :over { <Ending/> }
  </main>
}
