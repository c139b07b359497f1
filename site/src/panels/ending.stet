import widgets/dialog
import ../play
import ../words
import ./stars { Stars }

type Showing = not_yet | open | closed

var showing = Showing.not_yet

// This stays true once the ending is open again, so that the focus can go back to its button.
pub live has_appeared = play.is_over and @showing != :not_yet

pub fn show() { @showing = :open }

// The last landing gets a moment to itself before anything covers it.
task appear {
  restart on play.is_over

  @showing = :not_yet
  if not play.is_over { return }
  await sleep(700ms)
  show()
}

pub view Ending() {
  score = play.visit.game.score()
  stars = play.level.stars(score?.seeds else 0)

  if @showing == :open {
    <dialog.Dialog class="ending" aria-label="The journey is over" on.close={@showing = :closed}>
      <Stars earned={stars}/>
      <h2>{words.verdict(play.level, score)}</h2>
      <p>{words.summary(play.level, score, play.trip.stored())}</p>
      <div class="row">
        if stars > 0 and play.level.next() is some(next) {
          <button class="primary" on.click={play.choose(next)}>"On to {next.title}"</button>
        }
        <button on.click={play.choose(play.level)}>"Try again"</button>
      </div>
    </dialog.Dialog>
  }
}
