// The whole meadow in miniature, for planning where the seeds will come from.
import ../play
import ../rules/meadow { start_x }
import ../scene/pose { Pose }

const ground = 30.0

fn across(x: F64) -> F64 { 8.0 + 374.0 * x / play.field.home_x }

fn up(y: F64) -> F64 { max(ground - y / 18.0, 4.0) }

pub view Overview() {
  live here = Pose(play.visit.game, :right).at
  live percent = (100.0 * max(@here.x - start_x, 0.0) / (play.field.door_x() - start_x)).to_fixed(0)

  <svg class="overview" viewBox="0 0 400 37" role="img" aria-label="{@percent}% of the way home">
    <path class="ground" d="M8 {ground}H392"/>
    for puddle in play.field.puddles key puddle.from.to_int_clamped() {
      <path class="puddle" d="M{across(puddle.from)} {ground}H{across(puddle.to)}"/>
    }
    for stem in play.field.stems {
      if play.trip.folded.has(stem.id) { continue }
      (x, tip) = (across(stem.x), up(F64(stem.length)))
      hanging = stem.seeds.count(seed => play.trip.ledger.places[seed] == :on_stem)
      <path class="stalk" d="M{x} {ground}V{tip}" stroke-width={F64(stem.thickness) * 0.4}/>
      if hanging > 0 {
        <circle class="ear" cx={x} cy={tip} r={1.6 + F64(hanging) * 0.55}/>
      }
    }
    <path class="house" d="M374 30V18l8-8 8 8V30Z"/>
    <circle class="here" cx={across(@here.x)} cy={up(@here.y)} r="4"/>
  </svg>
}
