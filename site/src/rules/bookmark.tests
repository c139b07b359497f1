import ./flight { Aim, Push }
import ./routes { Step, begin_step, feast_route, second_trip }

// This is what a reload does.
fn reopened(visit: Visit) -> Visit? {
  json.try_decode<Bookmark>(json.encode(Bookmark(visit)))?.open()
}

// This plays frames until it has played so many or everything is still. It's a model, and so has
// its own rule for his aim at the door, and not Visit's.
fn play(edit visit: Visit, frames: Int = 1000) {
  for _ in 0..frames {
    if visit.game.is_still() { return }
    if visit.game.advance(0.05)?.happening == :grounded(:home) { visit.gaze = Gaze.from_home() }
  }
}

fn after(route: [Step], level: Level = :morning) -> Visit {
  var visit = Visit(level)
  for step in route {
    begin_step(edit visit.game, step)
    play(edit visit)
  }

  visit
}

type Move = leap(turn: u8, push: Push) | any_leap(Aim) | cross | drop | stay

fn make(edit visit: Visit, move: Move) {
  match move {
    // Most of these headings are forward, so that he gets somewhere.
    :leap(turn, push) => make(edit visit, :any_leap(Aim { heading: Int(turn) % 80 - 20, push }))
    :any_leap(aim) => {
      visit.gaze.point(aim)
      visit.game.leap(aim)
    }
    :cross => visit.game.cross()
    :drop => _ = visit.game.drop_seed()
    :stay => visit.game.stay()
  }
}

// One of these players reloads some frames into every move, and the other never does.
fn expect_reloads_to_change_nothing(start: Visit, moves: [(Move, u8)]) {
  var steady = copy start, reloader = copy start
  for (move, delay) in moves {
    if steady.game.phase == :over { break }
    make(edit steady, move)
    play(edit steady)
    make(edit reloader, move)
    play(edit reloader, frames: Int(delay) % 60)
    is_under_way = reloader.game.is_under_way()
    reloader = reopened(reloader) else panic("it couldn't be read")
    expect reloader == if is_under_way { steady } else { Visit(start.level) }
    if not is_under_way { return }
  }

  if steady.game.phase == :over { expect reopened(steady) == Visit(start.level) }
}

test "in any meadow, reloading at any moment of any moves changes nothing" (
  level: Level,
  moves: List<(Move, u8)>,
) {
  set_time_limit(120s)
  expect_reloads_to_change_nothing(Visit(level), moves)
}

test "reloading changes nothing with a heavy pack, or at the door, or as winter comes" (
  stage: u8,
  moves: List<(Move, u8)>,
) {
  set_time_limit(120s)
  routes: List<List<Step>> = [
    feast_route[..8],
    feast_route[..11],
    feast_route,
    feast_route + List.filled(15, Step.leap(0, 15)),
  ]
  expect_reloads_to_change_nothing(after(routes[Int(stage) % routes.size]), moves)
}

test "before the first leap, only the meadow is written down" {
  var visit = Visit(:night)
  visit.gaze.point(Aim { heading: -10, push: 40 })
  expect json.encode(Bookmark(visit)) == `{"level":"night"}` and reopened(visit) == Visit(:night)
}

test "he can be on the ground at either end of the meadow" {
  visit = after(each(List.filled(2, Step.leap(-60, 100)), feast_route + second_trip[..1]))
  expect visit.game.journey.perch is :ground(_) and reopened(visit) == visit
}

fn seeds_with(snapshot: Snapshot, range: (Int, Int), place: Place) -> Snapshot {
  var changed = copy snapshot
  changed.seeds[range.0..range.1].fill(place)
  changed
}

test "a snapshot that breaks a rule of the game isn't opened" {
  // He's on a stone with five seeds, and has folded stem 4, which had seed 10.
  visit = after(feast_route[..3] + [:leap(45, 60)])
  sound = Snapshot(visit)
  expect Bookmark { level: :morning, snapshot: sound }.open() == visit
  expect Bookmark { level: :night, snapshot: sound }.open() is none
  expect sound.folds.keys() == [4]
  for snapshot in [
    Snapshot { ..sound, jumps_left: -1 },
    Snapshot { ..sound, jumps_left: 30 },
    Snapshot { ..sound, jumps_left: 31 },
    Snapshot { ..sound, seeds: sound.seeds + [Place.stored] },
    seeds_with(sound, (0, 17), :carried),
    seeds_with(sound, (10, 11), :on_stem),
    Snapshot { ..sound, folds: Map.of([16], id => (id, Side.left)) },
    Snapshot { ..sound, footing: :home },
    Snapshot { ..sound, footing: :ground(-1.0) },
    Snapshot { ..sound, footing: :ground(3451.0) },
    Snapshot { ..sound, footing: :ground(F64.nan()) },
    Snapshot { ..sound, footing: :stem(16, 50, :left) },
    // These are a stem that has folded, a grip above the tip, and one that wouldn't bear him.
    Snapshot { ..sound, footing: :stem(4, 50, :left) },
    Snapshot { ..sound, footing: :stem(0, 271, :left) },
    Snapshot { ..sound, footing: :stem(1, 300, :left) },
  ] {
    expect Bookmark { level: :morning, snapshot }.open() is none
  }
}

test "whatever footing is opened, he can leap from it" (footing: Footing, aim: Aim) {
  start = after(feast_route[..1])
  snapshot = Snapshot { ..Snapshot(start), footing }
  var visit = Bookmark { level: :morning, snapshot }.open() else return
  visit.game.leap(aim)
  play(edit visit)
  expect visit.game.is_still() and visit.game.journey.jumps_left == 28
}

test "a visit's frames leave him aiming as the model's do, away from home and at it" {
  var visit = Visit(:morning), model = Visit(:morning)
  for step in feast_route + [:leap(0, 15)] + second_trip {
    visit.gaze.point(Aim { heading: 10, push: 50 })
    model.gaze.point(Aim { heading: 10, push: 50 })
    begin_step(edit visit.game, step)
    begin_step(edit model.game, step)
    for _ in 0..80 {
      if not visit.game.is_still() { _ = visit.advance(0.05) }
      play(edit model, frames: 1)
      expect visit == model
    }
  }
}
