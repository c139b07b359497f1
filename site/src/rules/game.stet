// A journey as it plays out in time: aiming, flying, and waiting for the perch to settle.
import ./bridge { Crossing }
import ./flight { Aim, Flight }
import ./harvest { keeps_spent_seeds }
import ./journey { Journey, Report, jumps_before_winter }
import ./meadow { Meadow }
import ./point { Curve }
import ./score { Score }
import ./stem { Grip, Side, Stem }
import ./sway { Sway }

const fold_angle = 1.8
const jumps_for_a_trip = 2
pub const crossing_seconds = 0.7

pub type Phase =
  | aiming
  | flying(flight: Flight, elapsed: F64)
  | crossing(crossing: Crossing, elapsed: F64)
  | settling
  | over

pub type Game {
  pub readonly journey: Journey,
  pub readonly phase: Phase = :aiming,
  // These are by stem. Only a stem that's moving has a sway, and only a folded one has a kink,
  // which is to the side that it lies on.
  sways: Map<Int, Sway> = Map(),
  pub readonly kinks: Map<Int, Side> = Map(),
}
  // He aims only from a perch that has settled, and only before winter.
  claim if @phase is :aiming and @journey.perch is :stem(grip) { not @sways.has(grip.stem.id) }
  claim if @phase is :aiming { @journey.perch is not :air and @journey.jumps_left > 0 }
  // He's never let out of his door without a jump each way and a seed to go for.
  claim if @phase is :aiming and @journey.perch is :home { has_another_trip(@journey) }
  claim (@phase is :flying(_, _)) == (@journey.perch is :air)
  // Neither a leap nor a bridge leads to a folded stem.
  claim if @phase is :flying(course, _) and course.landing is :stem(grip) {
    @journey.is_standing(grip.stem)
  }
  claim if @phase is :crossing(crossing, _) {
    @journey.is_standing(crossing.onto.stem) and crossing.onto.holds(@journey.load())
  }
  // He walks only along a stem that has bowed into a bridge, and only to another stem.
  claim if @phase is :crossing(crossing, _) {
    @journey.perch is :stem(grip)
      and grip.response(@journey.load()) == :bridges
      and crossing.onto.stem.id != grip.stem.id
  }
  // The stems that lie kinked are just those that have folded.
  claim @kinks.keys() == @journey.folded
  claim if @phase is :over { @journey.perch is :home or @journey.jumps_left == 0 }

fn is_settled(journey: Journey, sways: Map<Int, Sway>) -> Bool {
  match journey.perch {
    :stem(grip) => not sways.has(grip.stem.id)
    :ground(_) | :home => true
    :air => false
  }
}

fn has_ended(journey: Journey) -> Bool {
  if journey.perch is not :home { return journey.jumps_left == 0 }
  journey.jumps_left < jumps_for_a_trip or journey.harvest.count(:on_stem) == 0
}

fn phase_at_rest(journey: Journey) -> Phase {
  if has_ended(journey) { :over } else { :aiming }
}

spec fn has_another_trip(journey: Journey) -> Bool {
  journey.jumps_left >= 2 and journey.harvest.count(:on_stem) > 0
}

// The larder grows only as he arrives at home, and then by just what he carried there.
spec fn stores_what_he_brings(before: Journey, after: Journey) -> Bool {
  after.stored() == before.stored() + if after.perch is :home { before.load() } else { 0 }
}

// This is how every move leaves him: if he's on a stem, it's swaying and he has to wait for it.
spec fn Game.has_stirred_his_perch(self) -> Bool {
  if @journey.perch is :stem(grip) {
    @phase is :settling and @sways.has(grip.stem.id)
  } else {
    true
  }
}

pub fn Game.new(meadow: Meadow) -> Game { Game { journey: Journey(meadow) } }

// This takes a journey up between moves, with every stem at rest.
pub fn Game.resume(journey: Journey, kinks: Map<Int, Side>) -> Game {
  proved require journey.perch is not :air and kinks.keys() == journey.folded

  Game { journey, phase: phase_at_rest(journey), kinks }
}

pub fn Game.is_still(self) -> Bool { @phase is :aiming | :over and @sways.size == 0 }

pub fn Game.is_flying(self) -> Bool { @phase is :flying(_, _) }

pub fn Game.has_begun(self) -> Bool { @journey.jumps_left < jumps_before_winter }

// A journey is under way from its first leap until it's over.
pub fn Game.is_under_way(self) -> Bool { @has_begun() and @phase is not :over }

// This is all that stars and best harvests are judged by. There's none unless he stayed at home.
pub fn Game.score(self) -> Score? {
  claim (result is not none) == (@phase is :over and @journey.perch is :home)
  claim if result is some(earned) {
    earned.seeds == @journey.stored() and earned.jumps == 30 - @journey.jumps_left
  }

  if @phase is not :over or @journey.perch is not :home { return none }
  Score { seeds: @journey.stored(), jumps: jumps_before_winter - @journey.jumps_left }
}

fn resting_bend(journey: Journey, id: Int) -> F64 {
  if journey.perch is :stem(grip) and grip.stem.id == id { grip.bend(journey.load()) } else { 0.0 }
}

// This is a stem's bend and kink at this instant.
pub fn Game.posture(self, id: Int) -> (F64, F64) {
  offset = @sways.get(id)?.offset else 0.0
  if @kinks.get(id) is some(side) { return (0.0, side.sign * fold_angle + offset) }
  (resting_bend(@journey, id) + offset, 0.0)
}

pub fn Game.shape(self, stem: Stem) -> Curve {
  (bend, kink) = @posture(stem.id)
  stem.shape(bend: bend, kink: kink)
}

// Sets a stem swinging. The offset is how far it now finds itself from where it will rest.
fn jolt(edit sways: Map<Int, Sway>, id: Int, offset: F64, speed: F64) {
  edit swing = sways.get_or_insert(id, Sway {})
  swing.offset += offset
  swing.speed += speed
}

pub fn Game.leap(edit self, aim: Aim) {
  claim identical(@journey.harvest, old @journey.harvest)
  claim if old @phase is :aiming {
    @phase is :flying(_, _) and @journey.jumps_left == old @journey.jumps_left - 1
  } else {
    identical(self, old self)
  }

  if @phase is not :aiming { return }
  if @journey.perch is :stem(grip) {
    // The part of the push that the stem swallows whips it away behind him.
    kick = F64(aim.push * @journey.swallowed()) / 160.0
    jolt(edit @sways, grip.stem.id, grip.bend(@journey.load()), -aim.side().sign * kick)
  }

  @phase = :flying(flight.leap(@journey, aim), 0.0)
  @journey.take_off()
}

pub fn Game.can_stay(self) -> Bool { @phase is :aiming and @journey.perch is :home }

pub fn Game.stay(edit self) {
  claim if old @phase is :aiming and old @journey.perch is :home {
    identical(self, Game { ..old self, phase: :over })
  } else {
    identical(self, old self)
  }

  if @can_stay() { @phase = :over }
}

pub fn Game.crossing(self) -> Crossing? {
  if @phase is :aiming { bridge.find(@journey) } else { none }
}

pub fn Game.cross(edit self) {
  claim identical(@journey, old @journey)
  claim if old @phase is not :aiming { identical(self, old self) } else { @phase is not :over }

  if @crossing() is some(crossing) { @phase = :crossing(crossing, 0.0) }
}

pub fn Game.drop_seed(edit self) -> Report? {
  claim @journey.jumps_left == old @journey.jumps_left
  claim keeps_spent_seeds(old @journey.harvest.places, @journey.harvest.places)
  claim @journey.stored() == old @journey.stored() and (@phase is :over) == (old @phase is :over)
  claim (result is not none) == (old @phase is :aiming and old @journey.load() > 0)
  claim if result is none { identical(self, old self) } else { @has_stirred_his_perch() }

  if @phase is not :aiming or @journey.load() == 0 { return none }
  heavier = @journey.load()
  report = @journey.drop_seed()
  if @journey.perch is :stem(grip) {
    rise = grip.bend(heavier) - grip.bend(@journey.load())
    jolt(edit @sways, grip.stem.id, rise, -0.4 * grip.side.sign)
    @phase = :settling
  }

  report
}

// Moves everything on by a frame, and reports a landing if there was one.
pub fn Game.advance(edit self, seconds: F64) -> Report? {
  claim @journey.jumps_left == old @journey.jumps_left
  claim keeps_spent_seeds(old @journey.harvest.places, @journey.harvest.places)
  claim if result is none { identical(@journey, old @journey) } else { @has_stirred_his_perch() }
  claim stores_what_he_brings(old @journey, @journey)

  // However the frames fall, they lead just where skipping them does.
  claim @keeps_outcome_of(old self)

  // He's never made to stay while there's another trip to make, and an ending is final.
  claim if old @phase is not :over and @phase is :over and @journey.perch is :home {
    not has_another_trip(@journey)
  }

  claim if old @phase is :over { @phase is :over and result is none }

  // No stem bears more than its limit, even one that he's just leaving.
  claim if old @journey.perch is :stem(grip) { grip.holds(@journey.load()) }

  // He waits no longer than his perch sways.
  claim if old @phase is :settling and @phase is :settling {
    @journey.perch is :stem(grip) and @sways.has(grip.stem.id)
  }

  for _, edit swing in @sways { swing.advance(seconds) }
  @sways.retain((_, swing) => not swing.has_settled())

  match copy @phase {
    :flying(course, elapsed) => {
      if elapsed + seconds >= course.seconds() { return @touch_down(course) }
      @phase = :flying(course, elapsed + seconds)
    }
    :crossing(crossing, elapsed) => {
      if elapsed + seconds >= crossing_seconds { return @step_off(crossing.onto) }
      @phase = :crossing(crossing, elapsed + seconds)
    }
    :settling if is_settled(@journey, @sways) => @phase = phase_at_rest(@journey)
    else => {}
  }

  none
}

// Skips to the end of the move that he's making, if any, and leaves every stem at rest.
pub fn Game.finish_move(edit self) {
  claim @phase is :aiming | :over and @sways.size == 0
  claim if old @phase is :aiming | :over { @is_alike(old self) }
  claim if old @phase is not :over { identical(@phase, phase_at_rest(@journey)) }
  claim @keeps_outcome_of(old self)
  claim @journey.jumps_left == old @journey.jumps_left
  claim identical(@journey.meadow, old @journey.meadow)

  // A stem that folds sends him on a second flight, to the ground.
  if copy @phase is :flying(course, _) { _ = @touch_down(course) }
  if copy @phase is :flying(fall, _) { _ = @touch_down(fall) }
  if copy @phase is :crossing(crossing, _) { _ = @step_off(crossing.onto) }
  @sways.clear()
  if @phase is :settling { @phase = phase_at_rest(@journey) }
}

pub fn Game.finished(self) -> Game {
  var game = copy self
  game.finish_move()
  game
}

// Two games are alike if they differ only in how their stems are swaying.
pub spec fn Game.is_alike(self, other: Game) -> Bool {
  identical(@journey, other.journey)
    and identical(@phase, other.phase)
    and identical(@kinks, other.kinks)
}

// This is what the move that he's making will leave. It knows nothing of frames or of swaying.
fn Game.outcome(self) -> Journey? {
  var after = copy @journey
  match @phase {
    :flying(course, _) => match course.landing {
      :ground(x) => _ = after.come_down(x)
      :stem(grip) => {
        _ = after.land(grip)
        if after.perch is :air and flight.tumble(after, grip).landing is :ground(x) {
          _ = after.come_down(x)
        }
      }
    }
    :crossing(crossing, _) => _ = after.cross(crossing.onto)
    else => {}
  }

  after
}

spec fn Game.keeps_outcome_of(self, earlier: Game) -> Bool {
  if earlier.outcome() is some(expected) { identical(@outcome(), some(expected)) } else { true }
}

fn Game.after_each_move(self, aim: Aim) -> (Game, Game, Game, Game) {
  var leaped = copy self, crossed = copy self, dropped = copy self, stayed = copy self
  leaped.leap(aim)
  crossed.cross()
  _ = dropped.drop_seed()
  stayed.stay()
  (leaped, crossed, dropped, stayed)
}

// A reload stills the stems, and no move goes differently for that.
pub proof fn swaying_changes_no_move(one: Game, other: Game, aim: Aim) {
  require one.is_alike(other)

  spec (ours, theirs) = (one.after_each_move(aim), other.after_each_move(aim))
  claim ours.0.is_alike(theirs.0) and ours.1.is_alike(theirs.1)
  claim ours.2.is_alike(theirs.2) and ours.3.is_alike(theirs.3)
}

fn Game.touch_down(edit self, course: Flight) -> Report {
  require @phase is :flying(_, _)
  proved require if course.landing is :stem(grip) { @journey.is_standing(grip.stem) }
  claim @journey.jumps_left == old @journey.jumps_left
  claim keeps_spent_seeds(old @journey.harvest.places, @journey.harvest.places)
  claim stores_what_he_brings(old @journey, @journey)
  claim if old @phase is :flying(flown, _) and identical(flown, course) {
    @keeps_outcome_of(old self)
  }

  match course.landing {
    :stem(grip) => @catch_hold(grip)
    :ground(x) => {
      @phase = :settling
      @journey.come_down(x)
    }
  }
}

fn Game.catch_hold(edit self, grip: Grip) -> Report {
  require @phase is :flying(_, _)
  proved require @journey.is_standing(grip.stem)
  claim @journey.jumps_left == old @journey.jumps_left
  claim keeps_spent_seeds(old @journey.harvest.places, @journey.harvest.places)
  claim stores_what_he_brings(old @journey, @journey)

  (id, sign) = (grip.stem.id, grip.side.sign)
  report = @journey.land(grip)
  if @journey.perch is :air {
    @kinks[id] = grip.side
    jolt(edit @sways, id, -sign * fold_angle, 0.0)
    @phase = :flying(flight.tumble(@journey, grip), 0.0)
  } else {
    jolt(edit @sways, id, -grip.bend(@journey.load()), 4.0 * sign * grip.share())
    @phase = :settling
  }

  report
}

fn Game.step_off(edit self, onto: Grip) -> Report {
  proved require @journey.is_standing(onto.stem) and onto.holds(@journey.load())
  claim @journey.jumps_left == old @journey.jumps_left
  claim keeps_spent_seeds(old @journey.harvest.places, @journey.harvest.places)
  claim stores_what_he_brings(old @journey, @journey)
  claim if old @phase is :crossing(walked, _) and identical(walked.onto, onto) {
    @keeps_outcome_of(old self)
  }

  if @journey.perch is :stem(grip) {
    jolt(edit @sways, grip.stem.id, grip.bend(@journey.load()), 0.0)
  }

  report = @journey.cross(onto)
  jolt(edit @sways, onto.stem.id, -onto.bend(@journey.load()), 0.0)
  @phase = :settling
  report
}
