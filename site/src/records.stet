// The most seeds that have been stored in each meadow, which the browser keeps.
import json { Json }
import storage
import ./rules/levels { Level }
import ./rules/strength { Load }

data Records { best: Map<Text, Load> = Map() }
Records is Json

live saved = storage.slot("records", Records {})

pub fn best(level: Level) -> Int { @saved.value.best.get(level.name) else 0 }

pub fn enter(level: Level, stored: Load) {
  @saved.change(it => it.best[level.name] = max(it.best.get(level.name) else 0, stored))
}
