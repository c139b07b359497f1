import ./play
import ./scene/scene { Scene }

view Page() {
  <main class="game light {play.level.name}">
    <Scene/>
  </main>
}
