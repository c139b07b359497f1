// What a stem does under the grasshopper. It's all in whole numbers, so that it can be proved.

pub const full_pack = 16

// Weights are counted in seeds.
const body_weight = 10
const bridge_strain = 60

// Thicknesses and heights are in millimeters, and a height is measured along the stem.
pub type Thickness = Int where 2 <= it <= 6
pub type Height = Int where 0 <= it <= 500
pub type Load = Int where 0 <= it <= full_pack

pub type Response = bends | shakes | bridges | folds

fn strength(thickness: Thickness) -> Int { 400 * thickness * thickness }

fn leverage(height: Height, load: Load) -> Int { (body_weight + load) * height }

pub fn holds(thickness: Thickness, height: Height, load: Load) -> Bool {
  // The claims here spell out their numbers, so that they can't follow a slip in a constant.
  claim result == ((10 + load) * height <= 400 * thickness * thickness)

  leverage(height, load) <= strength(thickness)
}

// This is the percentage of the stem's strength that he uses up.
pub fn strain(thickness: Thickness, height: Height, load: Load) -> Int {
  100 * leverage(height, load) / strength(thickness)
}

// The page paints a stem red above this height.
pub fn highest_hold(thickness: Thickness, load: Load) -> Int {
  claim every height: Height { holds(thickness, height, load) == (height <= result) }

  strength(thickness) / (body_weight + load)
}

pub fn response(thickness: Thickness, length: Height, height: Height, load: Load) -> Response {
  claim (result == :folds) == ((10 + load) * height > 400 * thickness * thickness)

  // A landing in the top third of a stem that holds either makes a bridge or shakes it.
  claim if result != :folds { (result is :bridges | :shakes) == (3 * height >= 2 * length) }

  // It takes three fifths of a stem's strength to bow it.
  claim if result is :bridges | :shakes {
    (result == :bridges) == ((10 + load) * height >= 240 * thickness * thickness)
  }

  if not holds(thickness, height, load) { return :folds }
  if 3 * height < 2 * length { return :bends }
  if strain(thickness, height, load) >= bridge_strain { :bridges } else { :shakes }
}

// The page paints a stem blue from this height, up to where it would fold.
pub fn lowest_bridge(thickness: Thickness, length: Height, load: Load) -> Int {
  claim every height: Height {
    (response(thickness, length, height, load) == :bridges)
      == (result <= height and holds(thickness, height, load))
  }

  bowing = (strength(thickness) * bridge_strain / 100).ceil_div(body_weight + load)
  max(bowing, (2 * length).ceil_div(3))
}

// This is the percentage of his push that goes into the stem, and not into the leap.
pub fn swallowed(thickness: Thickness, height: Height, load: Load) -> Int {
  // Every stem takes something, and none takes so much that he can't leave it.
  claim 5 <= result <= 35

  // Beyond the first 5%, it takes three tenths of the percentage of its strength that he uses.
  spec used = (10 + load) * height / (4 * thickness * thickness)
  claim result == 5 + min(used, 100) * 3 / 10

  5 + min(strain(thickness, height, load), 100) * 3 / 10
}

// Playing it safer is never punished, by a fold or by a weaker leap.
pub proof fn safer_is_never_worse(
  thin: Thickness,
  thick: Thickness,
  low: Height,
  high: Height,
  light: Load,
  heavy: Load,
) {
  require thin <= thick and low <= high and light <= heavy
  claim if holds(thin, high, heavy) { holds(thick, low, light) }
  claim swallowed(thick, low, light) <= swallowed(thin, high, heavy)
}

// Every stem has somewhere to land, even with a full pack.
claim every thickness: Thickness { holds(thickness, 60, full_pack) }
