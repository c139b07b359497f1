// When a journey ends, and what it scores.
part of game

const jumps_for_a_trip = 2

pub fn Game.has_begun(self) -> Bool { @journey.jumps_left < jumps_before_winter }

// A journey is under way from its first leap until it's over.
pub fn Game.is_under_way(self) -> Bool { @has_begun() and @phase is not :over }

fn phase_at_rest(journey: Journey) -> Phase {
  if has_ended(journey) { :over } else { :aiming }
}

fn has_ended(journey: Journey) -> Bool {
  if journey.perch is not :home { return journey.jumps_left == 0 }
  journey.jumps_left < jumps_for_a_trip or journey.ledger.count(:on_stem) == 0
}

spec fn has_another_trip(journey: Journey) -> Bool {
  journey.jumps_left >= 2 and journey.ledger.count(:on_stem) > 0
}

// This is all that stars and best harvests are judged by. There's none unless he stayed at home.
pub fn Game.score(self) -> Score? {
  claim (result is not none) == (@phase is :over and @journey.perch is :home)
  claim if result is some(earned) {
    earned.seeds == @journey.stored() and earned.jumps == 30 - @journey.jumps_left
  }

  if @phase is not :over or @journey.perch is not :home { return none }
  Score { seeds: @journey.stored(), jumps: jumps_before_winter - @journey.jumps_left }
}
