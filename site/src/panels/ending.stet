import widgets/dialog
import ../play
import ../rules/levels
import ../words
import ./stars { Stars }

pub view Ending() {
  var is_open = false

  // The last landing gets a moment to itself before anything covers it.
  task appear {
    await sleep(700ms)
    @is_open = true
  }

  stored = play.current.score()?.seeds else 0

  if @is_open {
    <dialog.Dialog class="ending" aria-label="The journey is over" on.close={@is_open = false}>
      <Stars stored={stored}/>
      <h2>{words.verdict(play.trip)}</h2>
      <p>{words.summary(play.trip)}</p>
      <div class="row">
        if levels.stars(stored) > 0 and play.level.next() is some(next) {
          <button class="primary" on.click={play.choose(next)}>"On to {next.title}"</button>
        }
        <button on.click={play.choose(play.level)}>"Try again"</button>
      </div>
    </dialog.Dialog>
  }
}
