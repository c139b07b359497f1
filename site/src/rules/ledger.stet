// The ledger of seeds. A seed is its index, and every total is counted from this one list.
import json { Json }
import ./strength { Load, full_pack }

pub type Place = on_stem | carried | fallen | stored
Place is Json

pub type Ledger { pub readonly places: List<Place> }
  claim @places.count(place => place == :carried) <= 16

pub fn Ledger.new(seeds: Size) -> Ledger {
  claim result.places.size == seeds and result.count(:on_stem) == seeds

  Ledger { places: List.filled(seeds, Place.on_stem) }
}

// There's none if the pack couldn't hold all that's carried.
pub fn Ledger.of(places: List<Place>) -> Ledger? {
  if places.count(place => place == :carried) > full_pack { return none }
  Ledger { places }
}

pub fn Ledger.count(self, wanted: Place) -> Int { @places.count(place => place == wanted) }

pub fn Ledger.load(self) -> Load { @count(:carried) }

// Nothing goes back on a stem, and neither the ants nor the larder give anything up.
pub table can_move(from: Place, to: Place) -> Bool {
  :on_stem | :carried or :fallen => true
  :carried | :fallen or :stored  => true
  _        | _                   => false
}

// This is the harm that the ledger guards against: winning a seed that was already spent.
pub spec fn keeps_spent_seeds(before: [Place], after: [Place]) -> Bool {
  before.size == after.size and every seed in 0..before.size {
    if before[seed] is :fallen | :stored { after[seed] == before[seed] }
  }
}

// Nothing changed, apart from any of these seeds that were still hanging.
pub spec fn touches_only(seeds: [Int], before: [Place], after: [Place]) -> Bool {
  before.size == after.size and every seed in 0..before.size {
    after[seed] == before[seed] or (seeds.has(seed) and before[seed] == :on_stem)
  }
}

// Nothing changed, apart from seeds that went from the pack to this place.
pub spec fn only_unpacks(to: Place, before: [Place], after: [Place]) -> Bool {
  before.size == after.size and every seed in 0..before.size {
    after[seed] == before[seed] or (before[seed] == :carried and after[seed] == to)
  }
}

pub spec fn Ledger.has_any_hanging(self, seeds: [Int]) -> Bool {
  any seed in seeds { @places.get(seed) == :on_stem }
}

// Moves a seed, unless that's against the rules or there's no room for it in the pack.
pub fn Ledger.move(edit self, seed: Int, to: Place) {
  require 0 <= seed < @places.size
  spec is_allowed = can_move(old @places[seed], to) and (to != :carried or old @load() < full_pack)
  claim keeps_spent_seeds(old @places, @places)
  claim if is_allowed { @places[seed] == to } else { identical(self, old self) }
  claim every other in 0..@places.size { other == seed or @places[other] == (old @places)[other] }

  if to == :carried and @load() == full_pack { return }
  if can_move(@places[seed], to) { @places[seed] = to }
}

// One seed falls from the pack, if there's any in it.
pub fn Ledger.spill(edit self) {
  claim keeps_spent_seeds(old @places, @places)
  claim only_unpacks(:fallen, old @places, @places)
  claim @load() == max(old @load() - 1, 0)
  claim @load() + @count(:fallen) == old @load() + old @count(:fallen)
  claim @count(:stored) == old @count(:stored)

  seed = @places.find(:carried) else return
  @move(seed, :fallen)
}

pub fn Ledger.store(edit self) {
  claim keeps_spent_seeds(old @places, @places)
  claim only_unpacks(:stored, old @places, @places)
  claim @load() == 0 and @count(:stored) == old @count(:stored) + old @load()

  @places = @places.map(place => if place == :carried { Place.stored } else { place })
}

pub proof fn each_seed_is_counted_once(ledger: Ledger) {
  claim ledger.count(:on_stem)
      + ledger.count(:carried)
      + ledger.count(:fallen)
      + ledger.count(:stored)
    == ledger.places.size
}
