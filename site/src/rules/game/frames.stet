// How a move plays out, a frame at a time, until he has come down and his perch has settled.
part of game

pub const crossing_seconds = 0.7

// Moves everything on by a frame, and reports a landing if there was one.
pub fn Game.advance(edit self, seconds: F64) -> Report? {
  claim @journey.jumps_left == old @journey.jumps_left
  claim keeps_spent_seeds(old @journey.ledger.places, @journey.ledger.places)
  claim if result is none { identical(@journey, old @journey) } else { @has_stirred_his_perch() }
  claim stores_what_he_brings(old @journey, @journey)

  // However the frames fall, they lead just where skipping them does.
  claim @keeps_outcome_of(old self)

  // He's never made to stay while there's another trip to make, and an ending is final.
  claim if old @phase is not :over and @phase is :over and @journey.perch is :home {
    not has_another_trip(@journey)
  }

  claim if old @phase is :over { @phase is :over and result is none }

  // No stem bears more than its limit, even one that he's just leaving.
  claim if old @journey.perch is :stem(grip) { grip.holds(@journey.load()) }

  // He waits no longer than his perch sways.
  claim if old @phase is :settling and @phase is :settling {
    @journey.perch is :stem(grip) and @sways.has(grip.stem.id)
  }

  for _, edit swing in @sways { swing.advance(seconds) }
  @sways.retain((_, swing) => not swing.has_settled())

  match copy @phase {
    :flying(course, elapsed) => {
      if elapsed + seconds >= course.seconds() { return @touch_down(course) }
      @phase = :flying(course, elapsed + seconds)
    }
    :crossing(crossing, elapsed) => {
      if elapsed + seconds >= crossing_seconds { return @step_off(crossing.onto) }
      @phase = :crossing(crossing, elapsed + seconds)
    }
    :settling if is_settled(@journey, @sways) => @phase = phase_at_rest(@journey)
    else => {}
  }

  none
}

fn Game.touch_down(edit self, course: Flight) -> Report {
  require @phase is :flying(_, _)
  proved require if course.landing is :stem(grip) { @journey.is_standing(grip.stem) }
  claim @journey.jumps_left == old @journey.jumps_left
  claim keeps_spent_seeds(old @journey.ledger.places, @journey.ledger.places)
  claim stores_what_he_brings(old @journey, @journey)
  claim if old @phase is :flying(flown, _) and identical(flown, course) {
    @keeps_outcome_of(old self)
  }

  match course.landing {
    :stem(grip) => @catch_hold(grip)
    :ground(x) => {
      @phase = :settling
      @journey.come_down(x)
    }
  }
}

fn Game.catch_hold(edit self, grip: Grip) -> Report {
  require @phase is :flying(_, _)
  proved require @journey.is_standing(grip.stem)
  claim @journey.jumps_left == old @journey.jumps_left
  claim keeps_spent_seeds(old @journey.ledger.places, @journey.ledger.places)
  claim stores_what_he_brings(old @journey, @journey)

  report = @journey.land(grip)
  if @journey.perch is :air {
    @kinks[grip.stem.id] = grip.side
    topple(edit @sways, grip)
    @phase = :flying(flight.tumble(@journey, grip), 0.0)
  } else {
    take_landing(edit @sways, grip, @journey.load())
    @phase = :settling
  }

  report
}

fn Game.step_off(edit self, onto: Grip) -> Report {
  proved require @journey.is_standing(onto.stem) and onto.holds(@journey.load())
  claim @journey.jumps_left == old @journey.jumps_left
  claim keeps_spent_seeds(old @journey.ledger.places, @journey.ledger.places)
  claim stores_what_he_brings(old @journey, @journey)
  claim if old @phase is :crossing(walked, _) and identical(walked.onto, onto) {
    @keeps_outcome_of(old self)
  }

  if @journey.perch is :stem(grip) { spring_back(edit @sways, grip, @journey.load()) }
  report = @journey.cross(onto)
  take_weight(edit @sways, onto, @journey.load())
  @phase = :settling
  report
}

// The larder grows only as he arrives at home, and then by just what he carried there.
spec fn stores_what_he_brings(before: Journey, after: Journey) -> Bool {
  after.stored() == before.stored() + if after.perch is :home { before.load() } else { 0 }
}
