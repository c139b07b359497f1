// What it takes to prove that skipping a move changes nothing. `outcome` is a model that the frames
// are checked against, so keep it apart from them, however alike they look.
part of game

// This is what the move that he's making will leave. It knows nothing of frames or of swaying.
fn Game.outcome(self) -> Journey? {
  var after = copy @journey
  match @phase {
    :flying(course, _) => match course.landing {
      :ground(x) => _ = after.come_down(x)
      :stem(grip) => {
        _ = after.land(grip)
        if after.perch is :air and flight.tumble(after, grip).landing is :ground(x) {
          _ = after.come_down(x)
        }
      }
    }
    :crossing(crossing, _) => _ = after.cross(crossing.onto)
    else => {}
  }

  after
}

spec fn Game.keeps_outcome_of(self, earlier: Game) -> Bool {
  if earlier.outcome() is some(expected) { identical(@outcome(), some(expected)) } else { true }
}

// Two games are alike if they differ only in how their stems are swaying.
pub spec fn Game.is_alike(self, other: Game) -> Bool {
  identical(@journey, other.journey)
    and identical(@phase, other.phase)
    and identical(@kinks, other.kinks)
}

// A reload stills the stems, and no move goes differently for that.
pub proof fn swaying_changes_no_move(one: Game, other: Game, aim: Aim) {
  require one.is_alike(other)

  spec (ours, theirs) = (one.after_each_move(aim), other.after_each_move(aim))
  claim ours.0.is_alike(theirs.0) and ours.1.is_alike(theirs.1)
  claim ours.2.is_alike(theirs.2) and ours.3.is_alike(theirs.3)
}

fn Game.after_each_move(self, aim: Aim) -> (Game, Game, Game, Game) {
  var leaped = copy self, crossed = copy self, dropped = copy self, stayed = copy self
  leaped.leap(aim)
  crossed.cross()
  _ = dropped.drop_seed()
  stayed.stay()
  (leaped, crossed, dropped, stayed)
}
