import widgets/dialog
import ../play
import ../records
import ../rules/levels { Level }
import ../words
import ./stars { Stars }

pub view Meadows(on.close) {
  <dialog.Dialog aria-label="Choose a meadow" on.close={on.close()}>
    <h2>"Choose a meadow"</h2>
    for level in Level.all {
      best = records.best(level)
      <button
        class="plain choice {level.name}"
        aria-label="Start {level.title}"
        aria-describedby="best-{level.name}"
        on.click={
          play.choose(level)
          on.close()
        }
      >
        <span class="swatch"></span>
        <span><b>{level.title}</b><small>{level.weather}</small></span>
        <span class="best" id="best-{level.name}">
          <span class="sr-only">"Best harvest: "</span>
          <Stars earned={level.stars(best?.seeds else 0)}/>
          if best is some(earned) { <small>{words.seeds_in_jumps(earned)}</small> }
        </span>
      </button>
    }
    <button on.click={on.close()}>"Back to the meadow"</button>
  </dialog.Dialog>
}
