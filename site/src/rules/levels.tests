import crc
import ./bridge
import ./flight { Aim }
import ./game { Game }
import ./journey { Journey, jumps_before_winter }
import ./routes { begin_step, puddle_bumper_route }
import ./score { Score }

test "three stars are the same in every meadow, and the fourth is its own" {
  (level, fourth) = each((Level.morning, 22), (Level.evening, 20), (Level.night, 18))
  harvests = [7, 8, 11, 12, 15, 16, fourth - 1, fourth]
  expect harvests.map(stored => level.stars(stored)) == [0, 1, 1, 2, 2, 3, 3, 4]
  expect harvests.map(stored => level.to_next_star(stored) else 0)
    == [1, 4, 1, 4, 1, fourth - 16, 1, 0]
}

fn checksum(field: Meadow) -> u32 {
  var layout = "home {field.home_x}"
  for stem in field.stems {
    layout.add(", stem {stem.x} {stem.length} {stem.thickness}")
    for seed in stem.seeds { layout.add(" seed {seed}") }
  }

  for stone in field.stones { layout.add(", stone {stone.from} {stone.to}") }
  for puddle in field.puddles { layout.add(", puddle {puddle.from} {puddle.to}") }
  crc.crc32(0, layout)
}

test "no meadow has changed under a kept journey (if one has, read the top of levels.stet)" {
  (name, released) = each(("morning", 2528500751), ("evening", 1513685711), ("night", 855768861))
  expect Level.from_name(name) is some(level) and checksum(level.meadow()) == released
}

// These are where a coarse fan of leaps would take him without a fold, with or without a bridge.
fn one_jump_on(journey: Journey, may_cross: Bool) -> List<Journey> {
  var reached = List<Journey>()
  for heading in -20..=70 by 10 {
    for push in [55, 70, 85, 100] {
      var next = copy journey
      next.take_off()
      _ = match flight.leap(journey, Aim { heading, push }).landing {
        :stem(grip) => next.land(grip)
        :ground(x) => next.come_down(x)
      }

      if next.perch is :air { continue }
      reached.push(next)
      if not may_cross { continue }
      crossing = bridge.find(next) else continue
      _ = next.cross(crossing.onto)
      reached.push(next)
    }
  }

  reached
}

// A search that keeps only the heaviest pack to have reached each small patch of the meadow.
fn best_harvest(level: Level, may_cross: Bool) -> (Int, Int) {
  var frontier: List<Journey> = [Journey(level.meadow())]
  var heaviest = Map<(Int, Int), Int>(), best = (0, 0)
  for jump in 1..=jumps_before_winter {
    reached = frontier
      .flat_map(journey => one_jump_on(journey, may_cross))
      .sorted_by(journey => -Int(journey.load()))
    frontier.clear()
    for journey in reached {
      stored = journey.ledger.count(:stored)
      if stored > best.0 { best = (stored, jump) }
      point = journey.position() else continue
      patch = (point.x.to_int_clamped() / 80, point.y.to_int_clamped() / 60)
      if journey.perch is :home or journey.load() <= (heaviest.get(patch) else -1) { continue }
      heaviest[patch] = journey.load()
      frontier.push(journey)
    }
  }

  best
}

test "a full pack can be brought home in every meadow, with jumps to spare, crossing or not" {
  set_time_limit(120s)
  (stored, jumps) = best_harvest(each(Level.morning, Level.evening, Level.night), each(true, false))
  expect stored == 16 and jumps <= 26
}

// The other meadows' fourth stars are earned in home.tests.
test "the fourth star can be earned in Puddle Hollow" {
  var game = Game(Level.evening.meadow())
  for step in puddle_bumper_route {
    begin_step(edit game, step)
    while not game.is_still() { _ = game.advance(0.05) }
  }

  game.stay()
  expect game.score() == Score { seeds: 20, jumps: 21 }
}
