// The crossing, one move at a time: where he is, what he carries and how long he has left.
import ./ledger { Ledger, keeps_spent_seeds, only_unpacks, touches_only }
import ./meadow { Ground, Meadow, start_x }
import ./point { Point }
import ./stem { Grip, Stem }
import ./strength { Load, Response, full_pack }

pub const jumps_before_winter = 30
const reach = 38

// By a rule of thumb, he covers this many millimeters a jump, and should keep two jumps to spare.
pub const usual_jump = 200
pub const spare_jumps = 2

pub type Perch = ground(x: F64) | stem(Grip) | air | home
pub type Happening = landed(Response) | grounded(Ground) | crossed | dropped

// These can stop him from picking a seed. If several do, he's told of the first.
pub type Limit = pack | bridge | perch

// This says what a move did, and which seeds it gave to the ants.
pub data Report {
  happening: Happening,
  picked: Int,
  lost: List<Int>,
  // This says why, if he had to leave a seed that he could reach.
  stopped_by: Limit? = none,
}

// The page tells the player these numbers, and sends an ant for each seed that's lost.
spec fn Report.matches(self, before: Ledger, after: Ledger) -> Bool {
  @picked == max(after.load() - before.load(), 0)
    and @lost == range_list(0, after.places.size)
      .filter(seed => after.places.get(seed) == :fallen and before.places.get(seed) != :fallen)
}

pub type Journey {
  pub readonly meadow: Meadow,
  pub readonly ledger: Ledger,
  pub readonly perch: Perch = :ground(start_x),
  pub readonly folded: List<Int> = [],
  pub readonly jumps_left: Int = jumps_before_winter,
}
  claim 0 <= @jumps_left <= jumps_before_winter
  // No seed ever appears or vanishes.
  claim @ledger.places.size == @meadow.seed_count
  // He's never left on a stem that can't bear him and his seeds.
  claim if @perch is :stem(grip) { grip.holds(@ledger.load()) }
  // He never perches on a stem that has folded.
  claim if @perch is :stem(grip) { @meadow.grows(grip.stem) and not @folded.has(grip.stem.id) }
  claim every id in @folded { 0 <= id < @meadow.stems.size }
  // No seed is left hanging on a folded stem.
  claim every stem in @meadow.stems {
    if @folded.has(stem.id) { not @ledger.has_any_hanging(stem.seeds) }
  }
  // At home, nothing is left in the pack.
  claim if @perch is :home { @ledger.load() == 0 }

pub fn Journey.new(meadow: Meadow) -> Journey {
  claim result.perch is :ground(_) and result.jumps_left == jumps_before_winter
  claim result.ledger.count(:on_stem) == meadow.seed_count and result.folded.is_empty()
  claim result.stored() == 0

  Journey { meadow, ledger: Ledger(meadow.seed_count) }
}

// This puts a journey together from its parts. There's none if they break a rule of the game.
pub fn Journey.of(
  meadow: Meadow,
  ledger: Ledger,
  perch: Perch,
  folded: List<Int>,
  jumps_left: Int,
) -> Journey? {
  proved require if perch is :stem(grip) { meadow.grows(grip.stem) }

  if not (0 <= jumps_left <= jumps_before_winter) { return none }
  if ledger.places.size != meadow.seed_count { return none }
  for id in folded {
    stem = try meadow.stems.get(id)
    if stem.seeds.any(seed => ledger.places.get(seed) == :on_stem) { return none }
  }

  can_be_there = match perch {
    :stem(grip) => grip.holds(ledger.load()) and not folded.has(grip.stem.id)
    :home => ledger.load() == 0
    :ground(_) | :air => true
  }

  if can_be_there { Journey { meadow, ledger, perch, folded, jumps_left } } else { none }
}

// No true journey is refused.
pub proof fn any_journey_can_be_rebuilt(journey: Journey) {
  claim identical(
    Journey.of(journey.meadow, journey.ledger, journey.perch, journey.folded, journey.jumps_left),
    some(journey),
  )
}

pub spec fn Journey.is_standing(self, stem: Stem) -> Bool {
  @meadow.grows(stem) and not @folded.has(stem.id)
}

pub fn Journey.load(self) -> Load { @ledger.load() }

pub fn Journey.stored(self) -> Int { @ledger.count(:stored) }

// This is where he rests once his perch has settled. In the air, that's nowhere.
pub fn Journey.position(self) -> Point? {
  match @perch {
    :ground(x) => @meadow.surface(x)
    :stem(grip) => grip.shape(@load()).at(grip.share())
    :home => Point { x: @meadow.door_x(), y: 0.0 }
    :air => none
  }
}

pub fn Journey.is_late(self) -> Bool {
  if @perch is :home { return false }
  here = @position() else return false
  (@meadow.door_x() - here.x).abs() > F64(usual_jump * (@jumps_left - spare_jumps))
}

// This is the percentage of a push that his perch would take.
pub fn Journey.swallowed(self) -> Int {
  claim if @perch is :stem(grip) {
    result == strength.swallowed(grip.stem.thickness, grip.height, @load()) and 5 <= result <= 35
  } else {
    result == 0
  }

  :stem(grip) = @perch else return 0
  strength.swallowed(grip.stem.thickness, grip.height, @load())
}

pub fn Journey.take_off(edit self) {
  require @jumps_left > 0
  claim identical(self, Journey { ..old self, perch: :air, jumps_left: old @jumps_left - 1 })

  @jumps_left -= 1
  @perch = :air
}

pub fn Journey.land(edit self, grip: Grip) -> Report {
  require @perch is :air
  proved require @is_standing(grip.stem)
  claim @jumps_left == old @jumps_left and identical(@meadow, old @meadow)
  claim if grip.holds(old @load()) {
    identical(@perch, Perch.stem(grip)) and @folded == old @folded
  } else {
    @perch is :air and @folded == old @folded + [grip.stem.id]
  }

  claim result.happening == :landed(grip.response(@load()))
  claim @stored() == old @stored()
  claim keeps_spent_seeds(old @ledger.places, @ledger.places)
  claim touches_only(grip.stem.seeds, old @ledger.places, @ledger.places)

  // A fold or a shake strips the stem, and no other landing gives the ants anything.
  claim if result.happening is :landed(:folds | :shakes) {
    not @ledger.has_any_hanging(grip.stem.seeds)
  } else {
    @ledger.count(:fallen) == old @ledger.count(:fallen)
  }

  claim if result.happening is :landed(:folds) { @load() == old @load() }
  claim result.matches(old @ledger, @ledger)

  // He picks just the seeds in reach. He leaves one only for want of room, and then he's told.
  claim every seed, place in @ledger.places {
    if place == :carried {
      (old @ledger).places[seed] == :carried or reachable(grip).has(seed)
    }
  }

  claim (result.stopped_by is not none)
    == (@perch is :stem(_) and leaves_any(reachable(grip), old @ledger, @ledger))
  claim match result.stopped_by {
    some(:pack) => @load() == 16
    some(:bridge) => false
    some(:perch) => @load() < 16 and not grip.holds(@load() + 1)
    none => true
  }

  before = copy @ledger
  if not grip.holds(@load()) {
    @folded.push(grip.stem.id)
    shake_down(edit @ledger, grip.stem.seeds)
    return report(:landed(:folds), before, @ledger)
  }

  stopped_by = gather(edit @ledger, within_reach(grip), grip)
  response = grip.response(@load())
  if response == :shakes { shake_down(edit @ledger, grip.stem.seeds) }
  @perch = :stem(grip)
  Report { ..report(:landed(response), before, @ledger), stopped_by }
}

table spills(ground: Ground) -> Int {
  :soil           => 1
  :water          => 3
  :stone or :home => 0
}

pub fn Journey.come_down(edit self, x: F64) -> Report {
  require @perch is :air
  claim identical(self, Journey { ..old self, ledger: @ledger, perch: @perch })
  claim @perch is :ground(_) | :home
  claim @stored() == old @stored() + if @perch is :home { old @load() } else { 0 }
  claim keeps_spent_seeds(old @ledger.places, @ledger.places)
  claim only_unpacks(
    if @perch is :home { :stored } else { :fallen },
    old @ledger.places,
    @ledger.places,
  )
  claim match result.happening {
    :grounded(:stone) => @load() == old @load()
    :grounded(:soil) => @load() == max(old @load() - 1, 0)
    :grounded(:water) => @load() == max(old @load() - 3, 0)
    :grounded(:home) => @perch is :home
    else => false
  }

  claim result.matches(old @ledger, @ledger)

  before = copy @ledger
  ground = @meadow.ground(x)
  for _ in 0..spills(ground) { @ledger.spill() }
  if ground == :home {
    @ledger.store()
    @perch = :home
  } else {
    @perch = :ground(@meadow.dry_footing(x))
  }

  report(:grounded(ground), before, @ledger)
}

// He walks along his bowed stem, picking its seeds, and steps gently onto the next one.
pub fn Journey.cross(edit self, onto: Grip) -> Report {
  proved require @is_standing(onto.stem) and onto.holds(@load())
  claim identical(self, Journey { ..old self, ledger: @ledger, perch: :stem(onto) })
  claim keeps_spent_seeds(old @ledger.places, @ledger.places)
  claim old @perch is :stem(from)
    and touches_only(from.stem.seeds, old @ledger.places, @ledger.places)
  claim @ledger.count(:fallen) == old @ledger.count(:fallen) and @stored() == old @stored()
  claim result.matches(old @ledger, @ledger)

  // He leaves a seed only for want of room, and then he's told the first thing that had none.
  claim old @perch is :stem(from)
    and (result.stopped_by is not none) == @ledger.has_any_hanging(from.stem.seeds)
  claim old @perch is :stem(from) and match result.stopped_by {
    some(:pack) => @load() == 16
    some(:bridge) => @load() < 16 and not from.holds(@load() + 1)
    some(:perch) => @load() < 16 and from.holds(@load() + 1) and not onto.holds(@load() + 1)
    none => true
  }

  // The bridge bears all that he has by the time that he steps off it.
  claim old @perch is :stem(from) and from.holds(@load())

  :stem(bridge) = @perch else panic("he isn't on a bridge")
  before = copy @ledger
  stopped_by = gather(edit @ledger, bridge.stem.seeds, onto, bridge: bridge)
  @perch = :stem(onto)
  Report { ..report(:crossed, before, @ledger), stopped_by }
}

pub fn Journey.drop_seed(edit self) -> Report {
  claim identical(self, Journey { ..old self, ledger: @ledger })
  claim keeps_spent_seeds(old @ledger.places, @ledger.places)
  claim only_unpacks(:fallen, old @ledger.places, @ledger.places)
  claim @load() == max(old @load() - 1, 0) and @stored() == old @stored()
  claim result.matches(old @ledger, @ledger)

  before = copy @ledger
  @ledger.spill()
  report(:dropped, before, @ledger)
}

// The seeds hang 24 mm apart, from 8 mm below the tip, and he can reach 38 mm either way.
spec fn reachable(grip: Grip) -> List<Int> {
  range_list(0, grip.stem.seeds.size)
    .filter(rank => -38 <= grip.stem.length - 8 - 24 * rank - grip.height <= 38)
    .filter_map(rank => grip.stem.seeds.get(rank))
}

spec fn leaves_any(seeds: [Int], before: Ledger, after: Ledger) -> Bool {
  any seed in seeds {
    before.places.get(seed) == :on_stem and after.places.get(seed) != :carried
  }
}

fn within_reach(grip: Grip) -> List<Int> {
  claim result == reachable(grip)
  claim every seed in result { grip.stem.seeds.has(seed) }

  var near = List<Int>()
  for rank, seed in grip.stem.seeds {
    if (grip.stem.seed_height(rank) - grip.height).abs() <= reach { near.push(seed) }
  }

  near
}

// This is what would stop him from picking one more seed, if anything would.
fn limit(load: Load, perch: Grip, bridge: Grip?) -> Limit? {
  if load == full_pack { return :pack }
  if bridge is some(grip) and not grip.holds(load + 1) { return :bridge }
  if not perch.holds(load + 1) { return :perch }
  none
}

// He picks the seeds in order. If he has to leave any, this returns what stopped him.
fn gather(edit ledger: Ledger, seeds: [Int], perch: Grip, bridge: Grip? = none) -> Limit? {
  proved require perch.holds(ledger.load())
  proved require if bridge is some(grip) { grip.holds(ledger.load()) }
  claim touches_only(seeds, old ledger.places, ledger.places)
  claim ledger.count(:fallen) == old ledger.count(:fallen)
  claim perch.holds(ledger.load()) and ledger.count(:stored) == old ledger.count(:stored)
  claim if bridge is some(grip) { grip.holds(ledger.load()) }
  claim (result is not none) == leaves_any(seeds, old ledger, ledger)
  claim result is none or result == limit(ledger.load(), perch, bridge)

  for seed in seeds {
    if ledger.places[seed] != :on_stem { continue }
    if limit(ledger.load(), perch, bridge) is some(reason) { return reason }
    ledger.move(seed, :carried)
  }

  none
}

fn shake_down(edit ledger: Ledger, seeds: [Int]) {
  claim touches_only(seeds, old ledger.places, ledger.places)
  claim not ledger.has_any_hanging(seeds)
  claim every seed, place in ledger.places {
    place == :fallen or place == (old ledger).places[seed]
  }

  claim ledger.load() == old ledger.load()
  claim ledger.count(:stored) == old ledger.count(:stored)

  for seed in seeds {
    if ledger.places[seed] == :on_stem { ledger.move(seed, :fallen) }
  }
}

fn report(happening: Happening, before: Ledger, after: Ledger) -> Report {
  claim result.happening == happening
    and result.matches(before, after)
    and result.stopped_by is none

  var lost = List<Int>()
  for seed, place in after.places {
    if place == :fallen and before.places[seed] != :fallen { lost.push(seed) }
  }

  Report { happening, picked: max(after.load() - before.load(), 0), lost }
}
