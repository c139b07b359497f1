// Skipping the rest of a move, as a reload does.
part of game

// Skips to the end of the move that he's making, if any, and leaves every stem at rest.
pub fn Game.finish_move(edit self) {
  claim @phase is :aiming | :over and @sways.size == 0
  claim if old @phase is :aiming | :over { @is_alike(old self) }
  claim if old @phase is not :over { identical(@phase, phase_at_rest(@journey)) }
  claim @keeps_outcome_of(old self)
  claim @journey.jumps_left == old @journey.jumps_left
  claim identical(@journey.meadow, old @journey.meadow)

  // A stem that folds sends him on a second flight, to the ground.
  if copy @phase is :flying(course, _) { _ = @touch_down(course) }
  if copy @phase is :flying(fall, _) { _ = @touch_down(fall) }
  if copy @phase is :crossing(crossing, _) { _ = @step_off(crossing.onto) }
  @sways.clear()
  if @phase is :settling { @phase = phase_at_rest(@journey) }
}

pub fn Game.finished(self) -> Game {
  var game = copy self
  game.finish_move()
  game
}
