// The best harvest in each meadow, which the browser keeps.
import json { Json }
import storage
import ./keeping
import ./rules/levels { Level }
import ./rules/score { Score, better }
import ./rules/strength { Load }

data Harvests { best: Map<Text, Score> = Map() }
Harvests is Json

live saved = storage.slot("harvests", Harvests {})

// These are from before jumps were kept, and are only read. They have a slot to themselves because
// an older page that's still open would write over any harvest that it couldn't read.
data Records { best: Map<Text, Load> = Map() }
Records is Json

live earlier = storage.slot("records", Records {})

// There's none until he has stayed with a seed.
pub fn best(level: Level) -> Score? {
  without_jumps = Score { seeds: @earlier.value.best.get(level.name) else 0 }
  found = better(@saved.value.best.get(level.name), without_jumps)
  if found.seeds > 0 { found } else { none }
}

pub fn enter(level: Level, earned: Score) {
  if not keeping.is_up_to_date() { return }
  @saved.change(it => it.best[level.name] = better(it.best.get(level.name), earned))
}
