import widgets/dialog
import ../play
import ../words
import ./stars { Stars }

pub view Ending() {
  var is_open = false

  // The last landing gets a moment to itself before anything covers it.
  task appear {
    await sleep(700ms)
    @is_open = true
  }

  stars = play.level.stars(play.current.score()?.seeds else 0)

  if @is_open {
    <dialog.Dialog class="ending" aria-label="The journey is over" on.close={@is_open = false}>
      <Stars earned={stars}/>
      <h2>{words.verdict(play.level, play.trip)}</h2>
      <p>{words.summary(play.level, play.trip)}</p>
      <div class="row">
        if stars > 0 and play.level.next() is some(next) {
          <button class="primary" on.click={play.choose(next)}>"On to {next.title}"</button>
        }
        <button on.click={play.choose(play.level)}>"Try again"</button>
      </div>
    </dialog.Dialog>
  }
}
