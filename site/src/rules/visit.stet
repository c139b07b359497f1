// All that a player has open: a meadow, the game that's being played in it, and his gaze.
import ./game { Game }
import ./gaze { Gaze }
import ./journey { Report }
import ./levels { Level }

pub data Visit { level: Level, game: Game, gaze: Gaze }

pub fn Visit.new(level: Level) -> Visit {
  Visit { level, game: Game(level.meadow()), gaze: Gaze() }
}

// Moves the game on by a frame, and reports a landing if there was one.
pub fn Visit.advance(edit self, seconds: F64) -> Report? {
  was_flying = @game.is_flying()
  report = @game.advance(seconds)
  if was_flying { @turn_round_if_home() }
  report
}

// This is the visit as it will be once the move that he's making is over.
pub fn Visit.finished(self) -> Visit {
  var rested = Visit { level: @level, game: @game.finished(), gaze: @gaze }
  if @game.is_flying() { rested.turn_round_if_home() }
  rested
}

// Any flight that ends at his door leaves him aiming back out, whether it's watched or skipped.
fn Visit.turn_round_if_home(edit self) {
  if @game.journey.perch is :home { @gaze = Gaze.from_home() }
}
