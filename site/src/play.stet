// The game that's being played, and the things that a player can do to it.
import ./records
import ./rules/gaze { Gaze }
import ./rules/flight { Aim }
import ./rules/forecast { Forecast }
import ./rules/game { Game }
import ./rules/journey { Report }
import ./rules/levels { Level }
import ./rules/point { Point }
import ./sound

pub data Spill { key seed: Int, from: Point }

pub var level = Level.morning
pub var current = Game(Level.morning.meadow())
var gaze = Gaze()
pub var news: List<Report> = []
pub var spills: List<Spill> = []

// This meadow was chosen while a journey was under way, and waits for the player to agree.
var next_level: Level? = none

pub live field = @level.meadow()
pub live aim = @gaze.aim
pub live looking = @gaze.looking()
pub live trip = @current.journey
pub live load = @trip.load()
pub live is_aiming = @current.phase is :aiming
pub live is_flying = @current.phase is :flying(_, _)
pub live is_over = @current.phase is :over
pub live outlook = if @is_aiming { some(Forecast(@trip, @aim)) } else { none }
pub live is_late = @is_aiming and @trip.is_late()
pub live can_stay = @current.can_stay()
pub live crossing = @current.crossing()

// A journey can end while the question is open, and then there's nothing left to ask.
pub live question = if @current.is_under_way() { @next_level } else { none }

task animate {
  run while not @current.is_still()

  var last_frame = await Window.next_frame()
  loop {
    now = await Window.next_frame()

    // A hidden tab gets no frames, so a long gap counts as a short one.
    advance(min(now - last_frame, 50.0) / 1000.0)
    last_frame = now
  }
}

fn advance(seconds: F64) {
  was_under_way = @current.is_under_way()
  note(@current.advance(seconds))
  if was_under_way { enter_score() }
}

fn enter_score() {
  if @current.score() is some(earned) { records.enter(@level, earned) }
}

fn note(outcome: Report?) {
  report = outcome else return
  for seed in report.lost {
    // A landing on a stem loses that stem's seeds, and anything else loses them from his back.
    origin = if report.happening is :landed(_) {
      @field.where_it_grew(seed)
    } else {
      @trip.position()
    }

    if origin is some(from) { @spills.push(Spill { seed, from }) }
  }

  if report.happening == :grounded(:home) { @gaze = Gaze.from_home() }

  // A fold is over in a moment, so it stays in the news beside the fall that follows it.
  if @news.last()?.happening != :landed(:folds) { @news.clear() }
  @news.push(report)
  sound.announce(report, @load)
}

pub fn choose(chosen: Level) {
  if @current.is_under_way() { @next_level = chosen } else { start(chosen) }
}

pub fn keep_journey() { @next_level = none }

pub fn give_up() {
  if @question is some(chosen) { start(chosen) }
}

// This throws a journey away, so other files have to go through `choose`.
fn start(chosen: Level) {
  @next_level = none
  @level = chosen
  @current = Game(chosen.meadow())
  @gaze = Gaze()
  @news = []
  @spills = []
}

pub fn take_aim(wanted: Aim) {
  if @is_aiming { @gaze.point(wanted) }
}

pub fn leap() {
  if @is_aiming { sound.leap() }
  @current.leap(@aim)
}

pub fn stay() {
  @current.stay()
  enter_score()
}

pub fn cross() { @current.cross() }

pub fn drop_seed() { note(@current.drop_seed()) }
