// The three meadows, and how a harvest is judged.
//
// Take care: players' browsers keep journeys and best harvests that point into this file. Both name
// a meadow by its case in Level, as in "morning". A journey also has its stems and seeds by number,
// counting from 0 along the meadow's list of stems, and his place on the ground in millimeters.
//
// - It's safe to edit any column of the table, or to add a meadow. Give a new one a checksum in
//   levels.tests, which fails if a meadow's layout changes.
// - Don't rename or remove a case, or give its name to another meadow. Change its title instead.
// - After any change to a meadow's stems, seeds, stones, puddles or home, a journey that was kept
//   can open with him or his seeds in the wrong place. So add the new layout as a new meadow, or
//   else turn those journeys away. To do that, give Snapshot a field `edition: Int = 0`, write a
//   higher one in Snapshot.new, and have Bookmark.open refuse an older one of that meadow. Then run
//   `stet accept`, and only then change the checksum.
import json { Json }
import ./meadow { Meadow }
import ./strength { full_pack }

// Sight is how many seconds of a flight he can see while he aims. A bumper crop is the number of
// seeds that earns the fourth star.
pub table Level | title: Str      | sight: F64 | bumper_crop: Int | weather: Str {
  morning       | "Dewdrop Bank"  | 3.0        | 22               | "A clear morning. You can see every leap to its end."
  evening       | "Puddle Hollow" | 0.45       | 20               | "A low sun and wide water. Long leaps end out of sight."
  night         | "Frost Edge"    | 0.25       | 18               | "Moonlight, frail stems and few seeds to spare."
}

Level is Json

// In any meadow, he gets a star for storing each of these. The first is enough to last the winter.
pub const star_seeds = [8, 12, full_pack]

pub const most_stars = star_seeds.size + 1

fn Level.goals(self) -> List<Int> { star_seeds + [@bumper_crop] }

pub fn Level.stars(self, stored: Int) -> Int {
  spec fourth = match self {
    :morning => 22
    :evening => 20
    :night => 18
  }

  claim result == [8, 12, 16, fourth].count(needed => stored >= needed)

  @goals().count(needed => stored >= needed)
}

// This is how many more seeds the next star takes, if there's one.
pub fn Level.to_next_star(self, stored: Size) -> Int? {
  claim (result is none) == (@stars(stored) == 4)
  claim if result is some(more) {
    @stars(stored + more - 1) == @stars(stored) and @stars(stored + more) == @stars(stored) + 1
  }

  @goals().first_where(needed => needed > stored).map(needed => needed - stored)
}

pub fn Level.next(self) -> Level? { Level.all.get(Int(self) + 1) }

pub fn Level.meadow(self) -> Meadow {
  match self {
    :morning => dewdrop_bank()
    :evening => puddle_hollow()
    :night => frost_edge()
  }
}

fn dewdrop_bank() -> Meadow {
  stems: List<meadow.Sowing> = [
    (340, 270, 5, 3), (520, 330, 3, 3), (720, 300, 5, 0), (900, 350, 6, 4), (1090, 290, 2, 1),
    (1250, 320, 5, 0), (1430, 380, 4, 3), (1660, 330, 6, 0), (1850, 300, 3, 2), (2030, 340, 5, 3),
    (2230, 260, 4, 0), (2420, 400, 6, 4), (2610, 240, 2, 0), (2780, 240, 4, 2), (2950, 370, 5, 3),
    (3170, 320, 6, 2),
  ]
  Meadow(stems, [(30, 230), (1120, 1210), (2480, 2580)], [(1460, 1630), (2980, 3140)], 3520)
}

fn puddle_hollow() -> Meadow {
  stems: List<meadow.Sowing> = [
    (350, 310, 3, 2), (540, 340, 5, 0), (720, 430, 4, 3), (980, 330, 6, 0), (1160, 260, 2, 0),
    (1330, 300, 5, 3), (1520, 230, 3, 1), (1700, 460, 5, 2), (1980, 360, 6, 0), (2170, 300, 4, 2),
    (2360, 320, 2, 1), (2540, 330, 6, 4), (2730, 280, 3, 0), (2900, 420, 5, 2), (3160, 300, 5, 0),
    (3350, 250, 4, 2), (3530, 300, 3, 0), (3700, 450, 6, 3), (3970, 300, 5, 0),
  ]
  puddles = [(750, 950), (1730, 1950), (2930, 3130), (3730, 3940)]
  Meadow(stems, [(30, 230), (1195, 1295), (2395, 2505)], puddles, 4320)
}

fn frost_edge() -> Meadow {
  stems: List<meadow.Sowing> = [
    (360, 150, 2, 1), (540, 320, 3, 2), (730, 290, 4, 0), (930, 330, 2, 0), (1100, 400, 4, 2),
    (1340, 300, 5, 0), (1530, 240, 3, 2), (1720, 360, 2, 0), (1900, 380, 6, 3), (2100, 300, 3, 0),
    (2280, 330, 4, 2), (2480, 280, 5, 0), (2670, 300, 2, 0), (2850, 440, 5, 2), (3120, 310, 6, 0),
    (3310, 270, 4, 2), (3500, 330, 3, 0), (3680, 280, 2, 0), (3850, 370, 5, 2), (4080, 290, 6, 0),
    (4260, 240, 4, 2),
  ]
  puddles = [(1130, 1310), (2310, 2450), (2880, 3090), (3880, 4050)]
  Meadow(stems, [(30, 230), (1760, 1860), (3545, 3640)], puddles, 4600)
}
