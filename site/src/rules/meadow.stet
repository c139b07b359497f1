// A meadow: its stems, and the ground that they grow from.
import ./point { Point }
import ./stem { Stem }
import ./strength { Height, Thickness }

pub const start_x = 130.0

// He's home if he comes down this near the door.
const doorstep = 110.0

pub data Span { from: F64, to: F64 }
pub type Ground = soil | stone | water | home

pub type Meadow {
  pub readonly stems: List<Stem>,
  pub readonly seed_count: Size,
  pub readonly stones: List<Span>,
  pub readonly puddles: List<Span>,
  pub readonly home_x: F64,
}
  claim every id, stem in @stems { stem.id == id }
  // The seeds are numbered from 0 up, and each hangs in just one place.
  claim @stems.flat_map(stem => stem.seeds) == range_list(0, @seed_count)

// This is a stem's x, its length, its thickness and its number of seeds.
pub type Sowing = (Int, Height, Thickness, Int)

pub fn Meadow.new(
  sowings: [Sowing],
  stones: [(Int, Int)],
  puddles: [(Int, Int)],
  home_x: Int,
) -> Meadow {
  claim result.seed_count == sowings.sum(sowing => sowing.3)

  var stems = List<Stem>(), sown = 0
  for id, (x, length, thickness, count) in sowings {
    seeds = List.filled_by(count, rank => sown + rank)
    stems.push(Stem { id, x: F64(x), length, thickness, seeds })
    sown += count
  }

  Meadow {
    stems,
    seed_count: sown,
    stones: spans(stones),
    puddles: spans(puddles),
    home_x: F64(home_x),
  }
}

fn spans(ends: [(Int, Int)]) -> List<Span> {
  ends.map(((from, to)) => Span { from: F64(from), to: F64(to) })
}

fn Span.has(self, x: F64) -> Bool { @from < x < @to }

pub fn Span.middle(self) -> F64 { (@from + @to) / 2.0 }

pub fn Span.radius(self) -> F64 { (@to - @from) / 2.0 }

// A stone is half an ellipse, and this is its height.
pub fn Span.crown(self) -> F64 { @radius() * 0.7 }

// A grip has its own copy of a stem, and this says that the copy is a true one.
pub spec fn Meadow.grows(self, stem: Stem) -> Bool {
  0 <= stem.id < @stems.size and identical(@stems[stem.id], stem)
}

pub fn Meadow.where_it_grew(self, seed: Int) -> Point? {
  for stem in @stems {
    if stem.seeds.find(seed) is some(rank) {
      return stem.shape().at(stem.share(stem.seed_height(rank)))
    }
  }

  none
}

// No leap goes past here, so he can't overshoot his home.
pub fn Meadow.door_x(self) -> F64 { @home_x - 70.0 }

pub fn Meadow.ground(self, x: F64) -> Ground {
  if x >= @home_x - doorstep { return :home }
  if @stones.any(stone => stone.has(x)) { return :stone }
  if @puddles.any(puddle => puddle.has(x)) { :water } else { :soil }
}

pub fn Meadow.surface(self, x: F64) -> Point {
  stone = @stones.first_where(span => span.has(x)) else return Point { x, y: 0.0 }
  across = (x - stone.middle()) / stone.radius()
  Point { x, y: stone.crown() * (1.0 - across * across).sqrt() }
}

// From a puddle he paddles to the bank that's further from home, so swimming is no shortcut.
pub fn Meadow.dry_footing(self, x: F64) -> F64 {
  puddle = @puddles.first_where(span => span.has(x)) else return x
  puddle.from - 15.0
}
