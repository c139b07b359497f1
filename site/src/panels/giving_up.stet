// The question that's asked before another meadow takes the place of a journey under way.
import widgets/dialog
import ../play
import ../rules/levels { Level }
import ../words

pub view GivingUp(wanted: Level, on.close) {
  fn decline() {
    play.carry_on()
    on.close()
  }

  fn agree() {
    play.give_up()
    on.close()
  }

  <dialog.AlertDialog aria-labelledby="question" aria-describedby="stakes" on.close={decline()}>
    <h2 id="question">"Give up this journey?"</h2>
    <p id="stakes">"{words.stakes(play.trip)} If you give up, you start {wanted.title} afresh."</p>
    <div class="row">
      <button class="primary" autofocus on.click={decline()}>"Keep going"</button>
      <button on.click={agree()}>"Give it up"</button>
    </div>
  </dialog.AlertDialog>
}
