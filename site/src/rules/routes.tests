// Ways through the meadows, for the tests of the rules and of the page.
import ./flight { Aim }
import ./game { Game }

pub type Step = leap(heading: Int, push: Int) | cross

// This only sets him off, and leaves the frames to the caller.
pub fn begin_step(edit game: Game, step: Step) {
  match step {
    :leap(heading, push) => game.leap(Aim { heading, push })
    :cross => game.cross()
  }
}

// In Dewdrop Bank, this gets home without touching a seed.
pub const empty_route: List<Step> = [
  :leap(25, 100), :leap(35, 100), :leap(35, 100), :leap(30, 100), :leap(40, 100), :leap(55, 100),
  :leap(45, 100), :leap(30, 100),
]

// In Dewdrop Bank, this brings home two seeds.
pub const hungry_route: List<Step> = [
  :leap(15, 100), :leap(45, 100), :leap(30, 100), :leap(30, 100), :leap(25, 100), :leap(35, 100),
  :leap(45, 100), :leap(30, 100),
]

// In Dewdrop Bank, this brings home a full pack. The scripts have it too, as `feastRoute`.
pub const feast_route: List<Step> = [
  :leap(15, 100), :leap(20, 100), :leap(20, 100), :leap(25, 100), :leap(20, 85), :leap(5, 70),
  :leap(40, 100), :leap(25, 100), :leap(0, 100), :leap(20, 100), :leap(35, 100), :leap(20, 100),
]

// After the feast route, this goes out for the six seeds that earn the fourth star.
pub const second_trip: List<Step> = [
  :leap(-70, 70), :leap(-10, 100), :leap(-60, 100), :leap(-40, 100), :leap(0, 100), :leap(50, 100),
  :leap(30, 100), :leap(20, 85),
]

// In Puddle Hollow, this brings home one seed.
pub const puddle_hungry_route: List<Step> = [
  :leap(15, 85), :leap(15, 85), :leap(15, 100), :leap(25, 100), :leap(50, 100), :leap(30, 100),
  :leap(35, 100), :leap(25, 100), :leap(35, 100), :leap(25, 100), :leap(35, 100),
]

// In Puddle Hollow, this brings home twenty seeds, in two trips.
pub const puddle_bumper_route: List<Step> = [
  :leap(30, 85), :cross, :leap(20, 100), :cross, :leap(30, 100), :leap(40, 100), :leap(20, 100),
  :leap(30, 85), :leap(50, 100), :leap(0, 70), :leap(50, 100), :cross, :leap(10, 70), :leap(10, 70),
  :leap(20, 85), :leap(30, 100), :leap(20, 100), :leap(-70, 85), :leap(-30, 100), :leap(0, 100),
  :leap(-70, 85), :leap(10, 55), :leap(30, 100), :leap(40, 100),
]

// In Frost Edge, this brings home two seeds.
pub const frost_hungry_route: List<Step> = [
  :leap(20, 100), :leap(15, 100), :leap(25, 100), :leap(20, 100), :leap(35, 100), :leap(15, 100),
  :leap(20, 100), :leap(30, 100), :leap(35, 100), :leap(40, 100), :leap(15, 100), :leap(25, 100),
]

// In Frost Edge, this brings home a full pack, and leaves four seeds on their stems.
pub const frost_feast_route: List<Step> = [
  :leap(50, 80), :leap(-45, 100), :leap(40, 100), :cross, :leap(-10, 60), :leap(10, 60),
  :leap(50, 100), :cross, :leap(30, 60), :leap(10, 100), :leap(20, 80), :leap(0, 100),
  :leap(50, 80), :cross, :leap(30, 100), :leap(0, 80), :leap(0, 90), :cross, :leap(50, 100),
  :leap(60, 80), :leap(50, 100), :leap(0, 100), :cross, :leap(40, 100),
]

// In Frost Edge, this brings home a full pack too, though its fifth leap folds a stem.
pub const frost_folding_route: List<Step> = [
  :leap(35, 100), :leap(10, 90), :leap(40, 100), :leap(25, 95), :leap(5, 95), :leap(10, 95),
  :leap(0, 75), :leap(30, 100), :leap(0, 90), :leap(30, 100), :leap(0, 100), :leap(30, 100),
  :leap(10, 70), :leap(25, 80), :leap(25, 100), :leap(-5, 70), :leap(5, 100), :leap(25, 100),
  :leap(15, 85),
]
