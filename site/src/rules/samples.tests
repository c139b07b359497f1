import ./journey { Journey }
import ./meadow { Meadow }
import ./stem { Grip }

// This has a stiff stem, a supple one, its neighbor and a frail one, and then a puddle.
pub fn small_meadow() -> Meadow {
  Meadow(
    [(400, 300, 6, 5), (600, 400, 4, 4), (800, 350, 5, 3), (1100, 300, 2, 2)],
    [(30, 230)],
    [(1200, 1400)],
    1800,
  )
}

pub fn grip(stem: Int, height: Int) -> Grip {
  Grip { stem: small_meadow().stems[stem], height, side: :right }
}

pub fn perched(stem: Int, height: Int) -> Journey {
  var journey = Journey(small_meadow())
  journey.take_off()
  _ = journey.land(grip(stem, height))
  journey
}
