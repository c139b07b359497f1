// The figures along the top: the jumps that are left, and where the seeds are.
import ../play
import ../rules/strength { full_pack }

pub view Tally() {
  ledger = play.trip.ledger

  <dl>
    <div class="jumps" class.late={play.is_late}>
      <dt>"Jumps left"</dt>
      <dd>{play.trip.jumps_left}</dd>
    </div>
    <div><dt>"On stems"</dt><dd>{ledger.count(:on_stem)}</dd></div>
    <div class="carried">
      <dt>"Carried"</dt><dd>{ledger.load()}<small>"/{full_pack}"</small></dd>
    </div>
    <div><dt>"Fallen"</dt><dd>{ledger.count(:fallen)}</dd></div>
    <div><dt>"Stored"</dt><dd>{ledger.count(:stored)}</dd></div>
  </dl>
}
