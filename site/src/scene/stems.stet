import ../play
import ../rules/point { Curve }
import ../rules/stem { Stem }
import ../rules/strength
import ./paths

pub view Stalk(stem: Stem) {
  // A stem that's still keeps its posture, and so isn't worked out again on every frame.
  live posture = play.visit.game.posture(stem.id)
  live shape = stem.shape(bend: @posture.0, kink: @posture.1)
  live is_folded = play.trip.folded.has(stem.id)
  live hanging = stem.seeds.map(seed => play.trip.ledger.places[seed] == :on_stem)

  width = F64(stem.thickness) * 2.5

  <g class="stem" class.folded={@is_folded} data-stem={stem.id}>
    <path class="leaf" d={leaves(stem)}/>
    <path
      class="awns"
      transform={paths.placed(@shape.at(1.0), @shape.heading(1.0))}
      d="M0 4V-24M0 6Q-2-8-9-17M0 6Q2-8 9-17"
    />
    <path class="stalk" d={paths.stalk(@shape, 0.0, 1.0, width)}/>
    if not @is_folded { <Zones stem={stem} shape={@shape} width={width}/> }
    for rank, is_there in @hanging key rank {
      if not is_there { continue }
      share = stem.share(stem.seed_height(rank))
      splay = if rank % 2 == 0 { 0.65 } else { -0.65 }
      <g transform={paths.placed(@shape.at(share), @shape.heading(share) + splay)}><Seed/></g>
    }
  </g>
}

// These show where the stem would make a bridge, and where it would fold, under his present load.
view Zones(stem: Stem, shape: Curve, width: F64) {
  bridges_from = stem.share(strength.lowest_bridge(stem.thickness, stem.length, play.load))
  folds_from = min(stem.share(strength.highest_hold(stem.thickness, play.load)), 1.0)

  if bridges_from < folds_from {
    <path class="supple" d={paths.stalk(shape, bridges_from, folds_from, width)}/>
  }
  if folds_from < 1.0 {
    <path class="frail" d={paths.stalk(shape, folds_from, 1.0, width)}/>
    <path class="cracks" stroke-width={width * 0.55} d={paths.line(shape, folds_from, 1.0)}/>
  }
}

// A seed hangs by its base, which is at the origin.
pub view Seed() {
  <path class="seed" d="M0-2C-10-8-7-21 0-27C7-21 10-8 0-2ZM0-7V-18"/>
}

fn leaves(stem: Stem) -> Text {
  height = F64(stem.length) * 0.3
  side = if stem.id % 2 == 0 { 1.0 } else { -1.0 }
  paths.blade(stem.x, height, side * 46.0, 5.0)
    + paths.blade(stem.x, height * 0.7, side * -38.0, 5.0)
}
