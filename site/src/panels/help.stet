import widgets/dialog
import widgets/shortcuts
import ../keys
import ../rules/flight { clearing_time }
import ../rules/journey { jumps_before_winter, spare_jumps, usual_jump }
import ../rules/levels { Level, star_seeds }
import ../rules/strength { full_pack }

fn bumper_crops() -> Text {
  each_meadow = Level.all.map(level => "{level.bumper_crop} in {level.title}")
  last = each_meadow.size - 1
  "{each_meadow[..last].join(", ")} and {each_meadow[last]}"
}

pub view Help(on.close) {
  <dialog.Dialog class="help" aria-label="How to play" on.close={on.close()}>
    <h2 tabindex="-1" autofocus>"You sang all summer"</h2>
    <p>
      "Now winter is {jumps_before_winter} jumps away, and home is across the meadow. "
      "Store {star_seeds[0]} seeds to last until spring, {star_seeds[1]} to be snug, "
      "or {star_seeds[2]} for a feast. A fourth star takes {bumper_crops()}. "
      "Press anywhere, pull back, and let go to leap."
    </p>
    <div class="sides">
      <ul>
        <li class="green">
          <b>"Green holds. "</b>
          "Land near seeds to pick them. A high landing shakes the rest down to the ants."
        </li>
        <li class="blue">
          <b>"Blue bows into a bridge. "</b>
          "If it touches a stem that will bear you, cross for free. You pick its seeds as you go, "
          "until your pack is full or one more would fold the bridge or your new perch. "
          "The label says “dead end” if there will be no crossing."
        </li>
        <li class="red">
          <b>"Dotted red folds. "</b>
          "Every seed that you carry brings the red lower, and a strained stem swallows more of your push."
        </li>
        <li class="gray">
          <b>"Stones are safe. "</b>
          "Landing on soil spills one seed, and water spills three. "
          "For {clearing_time} seconds you can't grab a stem that you were touching when you jumped."
        </li>
      </ul>
      <shortcuts.Sheet class="wide-only" commands={keys.commands}/>
    </div>
    <p>
      <b>"Home stores your pack, "</b>
      "which holds {full_pack}. Then leap out for more, into the meadow as you left it, or stay for "
      "winter, which is free. You stay without being asked if you get home with fewer than two jumps, "
      "or with no seed left on any stem."
    </p>
    <p>
      <b>"Only staying counts. "</b>
      "If your last jump ends anywhere else, or you give up, you earn nothing, whatever you've stored. "
      "“Time to head home” means that the door is more than {usual_jump} mm away for each jump that you "
      "have beyond {spare_jumps}. It's a rule of thumb, and promises nothing. "
      "Your best harvest is the one with the most seeds, and then the fewest jumps."
    </p>
    <p>
      "While you aim, the view makes room for as much of the leap as you can see. "
      "Once you've been home, it looks the way that you aim. "
      "Choosing a meadow after your first leap asks before it ends your journey."
    </p>
    <p>
      <b>"Your browser keeps your journey, "</b>
      "along with your meadow, your best harvests and whether the sound is on. "
      "A reload or a new tab goes on where you left off, with your jumps, seeds, folded stems and aim. "
      "It keeps just one journey, from the tab where you last moved, aimed or started a meadow."
    </p>
    <button class="primary" on.click={on.close()}>"Back to the meadow"</button>
  </dialog.Dialog>
}

// This hangs in the sky until the first leap.
pub view Legend() {
  <ul class="legend">
    <li class="green">"Green holds"</li>
    <li class="blue">"Blue bridges"</li>
    <li class="red">"Red folds"</li>
  </ul>
}
