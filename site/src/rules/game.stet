// A journey as it plays out in time: aiming, flying, and waiting for the perch to settle. This file
// has the game, and the four moves that a player can make. Its parts have what follows from them.
part game/frames, game/swinging, game/ending, game/skipping, game/skipping_proof

import ./bridge { Crossing }
import ./flight { Aim, Flight }
import ./journey { Journey, Report, jumps_before_winter }
import ./ledger { keeps_spent_seeds }
import ./meadow { Meadow }
import ./point { Curve }
import ./score { Score }
import ./stem { Grip, Side, Stem }
import ./strength { Load }
import ./sway { Sway }

pub type Phase =
  | aiming
  | flying(flight: Flight, elapsed: F64)
  | crossing(crossing: Crossing, elapsed: F64)
  | settling
  | over

pub type Game {
  pub readonly journey: Journey,
  pub readonly phase: Phase = :aiming,
  // These are by stem. Only a stem that's moving has a sway, and only a folded one has a kink,
  // which is to the side that it lies on.
  sways: Map<Int, Sway> = Map(),
  pub readonly kinks: Map<Int, Side> = Map(),
}
  // He aims only from a perch that has settled, and only before winter.
  claim if @phase is :aiming and @journey.perch is :stem(grip) { not @sways.has(grip.stem.id) }
  claim if @phase is :aiming { @journey.perch is not :air and @journey.jumps_left > 0 }
  // He's never let out of his door without a jump each way and a seed to go for.
  claim if @phase is :aiming and @journey.perch is :home { has_another_trip(@journey) }
  claim (@phase is :flying(_, _)) == (@journey.perch is :air)
  // Neither a leap nor a bridge leads to a folded stem.
  claim if @phase is :flying(course, _) and course.landing is :stem(grip) {
    @journey.is_standing(grip.stem)
  }
  claim if @phase is :crossing(crossing, _) {
    @journey.is_standing(crossing.onto.stem) and crossing.onto.holds(@journey.load())
  }
  // He walks only along a stem that has bowed into a bridge, and only to another stem.
  claim if @phase is :crossing(crossing, _) {
    @journey.perch is :stem(grip)
      and grip.response(@journey.load()) == :bridges
      and crossing.onto.stem.id != grip.stem.id
  }
  // The stems that lie kinked are just those that have folded.
  claim @kinks.keys() == @journey.folded
  claim if @phase is :over { @journey.perch is :home or @journey.jumps_left == 0 }

// This is how every move leaves him: if he's on a stem, it's swaying and he has to wait for it.
spec fn Game.has_stirred_his_perch(self) -> Bool {
  if @journey.perch is :stem(grip) {
    @phase is :settling and @sways.has(grip.stem.id)
  } else {
    true
  }
}

pub fn Game.new(meadow: Meadow) -> Game { Game { journey: Journey(meadow) } }

// This takes a journey up between moves, with every stem at rest.
pub fn Game.resume(journey: Journey, kinks: Map<Int, Side>) -> Game {
  proved require journey.perch is not :air and kinks.keys() == journey.folded

  Game { journey, phase: phase_at_rest(journey), kinks }
}

pub fn Game.is_still(self) -> Bool { @phase is :aiming | :over and @sways.size == 0 }

pub fn Game.is_flying(self) -> Bool { @phase is :flying(_, _) }

pub fn Game.leap(edit self, aim: Aim) {
  claim identical(@journey.ledger, old @journey.ledger)
  claim if old @phase is :aiming {
    @phase is :flying(_, _) and @journey.jumps_left == old @journey.jumps_left - 1
  } else {
    identical(self, old self)
  }

  if @phase is not :aiming { return }
  if @journey.perch is :stem(grip) {
    whip_away(edit @sways, grip, @journey.load(), aim, @journey.swallowed())
  }

  @phase = :flying(flight.leap(@journey, aim), 0.0)
  @journey.take_off()
}

pub fn Game.can_stay(self) -> Bool { @phase is :aiming and @journey.perch is :home }

pub fn Game.stay(edit self) {
  claim if old @phase is :aiming and old @journey.perch is :home {
    identical(self, Game { ..old self, phase: :over })
  } else {
    identical(self, old self)
  }

  if @can_stay() { @phase = :over }
}

pub fn Game.crossing(self) -> Crossing? {
  if @phase is :aiming { bridge.find(@journey) } else { none }
}

pub fn Game.cross(edit self) {
  claim identical(@journey, old @journey)
  claim if old @phase is not :aiming { identical(self, old self) } else { @phase is not :over }

  if @crossing() is some(crossing) { @phase = :crossing(crossing, 0.0) }
}

pub fn Game.drop_seed(edit self) -> Report? {
  claim @journey.jumps_left == old @journey.jumps_left
  claim keeps_spent_seeds(old @journey.ledger.places, @journey.ledger.places)
  claim @journey.stored() == old @journey.stored() and (@phase is :over) == (old @phase is :over)
  claim (result is not none) == (old @phase is :aiming and old @journey.load() > 0)
  claim if result is none { identical(self, old self) } else { @has_stirred_his_perch() }

  if @phase is not :aiming or @journey.load() == 0 { return none }
  heavier = @journey.load()
  report = @journey.drop_seed()
  if @journey.perch is :stem(grip) {
    rise(edit @sways, grip, heavier, @journey.load())
    @phase = :settling
  }

  report
}
