// What's written down so that a later visit can take the game up where it was left.
import json { Json }
import ./game { Game }
import ./gaze { Gaze }
import ./journey { Journey, Perch, jumps_before_winter }
import ./ledger { Ledger, Place }
import ./levels { Level }
import ./meadow { Meadow }
import ./stem { Grip, Side }
import ./strength { Height }
import ./visit { Visit }

// There's a snapshot only if a journey was under way.
pub data Bookmark { level: Level, snapshot: Snapshot? = none }
Bookmark is Json

// This is a journey between moves. The folds are by stem, and say which side it lies on. Stems and
// seeds go by their numbers in the meadow, so the top of levels.stet says how to change one safely.
pub data Snapshot {
  footing: Footing,
  seeds: List<Place>,
  folds: Map<Int, Side>,
  jumps_left: Int,
  gaze: Gaze,
}

Snapshot is Json

pub type Footing = ground(x: F64) | stem(id: Int, height: Height, side: Side) | home
Footing is Json

pub fn Bookmark.new(visit: Visit) -> Bookmark {
  claim result.level == visit.level
  claim (result.snapshot is none)
    == (visit.game.phase is :over or visit.game.journey.jumps_left == 30)

  if not visit.game.is_under_way() { return Bookmark { level: visit.level } }
  Bookmark { level: visit.level, snapshot: Snapshot(visit) }
}

// A move that he's in the middle of is written down as finished, so a reload can't take it back.
pub fn Snapshot.new(visit: Visit) -> Snapshot {
  Visit { game, gaze, .. } = visit.finished()
  footing: Footing = match game.journey.perch {
    :ground(x) => :ground(x)
    :stem(grip) => :stem(grip.stem.id, grip.height, grip.side)
    :home => :home
    :air => panic("his move has finished in the air")
  }

  Snapshot {
    footing,
    seeds: game.journey.ledger.places,
    folds: game.kinks,
    jumps_left: game.journey.jumps_left,
    gaze,
  }
}

// There's none if the snapshot couldn't be of a journey in its meadow.
pub fn Bookmark.open(self) -> Visit? {
  snapshot = @snapshot else return Visit(@level)
  if snapshot.jumps_left == jumps_before_winter { return none }
  Visit { level: @level, game: try snapshot.game_in(@level.meadow()), gaze: snapshot.gaze }
}

fn Snapshot.game_in(self, meadow: Meadow) -> Game? {
  perch = try @footing.perch_in(meadow)
  journey = try Journey.of(meadow, try Ledger.of(@seeds), perch, @folds.keys(), @jumps_left)
  Game.resume(journey, @folds)
}

fn Footing.perch_in(self, meadow: Meadow) -> Perch? {
  match self {
    :ground(x) => if 0.0 <= x <= meadow.door_x() { Perch.ground(x) } else { none }
    :stem(id, height, side) => {
      stem = try meadow.stems.get(id)
      if height <= stem.length { Perch.stem(Grip { stem, height, side }) } else { none }
    }
    :home => Perch.home
  }
}

// That he never leaves the meadow, or grips a stem above its tip, is a matter of geometry.
spec fn is_in_bounds(journey: Journey) -> Bool {
  match journey.perch {
    :ground(x) => 0.0 <= x <= journey.meadow.door_x()
    :stem(grip) => grip.height <= grip.stem.length
    :home | :air => true
  }
}

// A journey that's under way is found again just as his last move leaves it.
pub proof fn reopening_loses_nothing(visit: Visit) {
  require visit.game.is_under_way() and identical(visit.game.journey.meadow, visit.level.meadow())
  require is_in_bounds(visit.game.finished().journey)
  claim Bookmark(visit).open() is some(found)
    and found.level == visit.level
    and found.game.is_alike(visit.game.finished())
    and found.gaze
      == if visit.game.phase is :flying(_, _) and found.game.journey.perch is :home {
        Gaze.from_home()
      } else {
        visit.gaze
      }

  rested = visit.game.finished()
  snapshot = Snapshot(visit)
  journey.any_journey_can_be_rebuilt(rested.journey)
  prove identical(snapshot.footing.perch_in(rested.journey.meadow), some(rested.journey.perch))
  prove snapshot.game_in(rested.journey.meadow) is some(game) and game.is_alike(rested)
}

// A journey that has ended never comes back from its bookmark.
pub proof fn an_ending_is_final(visit: Visit) {
  require visit.game.phase is :over
  claim Bookmark(visit).open() is some(found)
    and found.level == visit.level
    and found.game.journey.jumps_left == 30
    and found.game.journey.ledger.count(:on_stem) == found.game.journey.ledger.places.size
}

pub proof fn a_bookmark_reads_back(bookmark: Bookmark) {
  claim json.try_decode<Bookmark>(json.encode(bookmark)) is some(read_back)
    and json.is_copy(read_back, bookmark)
}
