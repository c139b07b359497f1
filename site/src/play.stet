// The game that's being played.
import ./rules/game { Game }
import ./rules/levels { Level }

pub var level = Level.morning
pub var current = Game(Level.morning.meadow())

pub live field = @level.meadow()
pub live load = @current.journey.load()
