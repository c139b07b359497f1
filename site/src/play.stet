// The game that's being played, and the things that a player can do to it.
import ./frames { each_frame }
import ./keeping
import ./records
import ./rules/flight { Aim }
import ./rules/forecast { Forecast }
import ./rules/journey { Report }
import ./rules/levels { Level }
import ./rules/news { News }
import ./rules/point { Point }
import ./rules/visit { Visit }
import ./sound

pub data Spill { key seed: Int, from: Point }

// The bookmark is read just once, so that each tab plays on by itself. Views read the game through
// this var, since a live value of all of it would draw them again on every frame.
pub var visit = keeping.last_visit()

pub var news = News(@visit.game)
pub var spills: List<Spill> = []

// This meadow was chosen while a journey was under way, and waits for the player to agree.
var next_level: Level? = none

pub live level = @visit.level
pub live field = @level.meadow()
pub live aim = @visit.gaze.aim
pub live looking = @visit.gaze.looking()
pub live trip = @visit.game.journey
pub live load = @trip.load()
pub live is_aiming = @visit.game.phase is :aiming
pub live is_flying = @visit.game.is_flying()
pub live is_over = @visit.game.phase is :over
pub live outlook = if @is_aiming { some(Forecast(@trip, @aim)) } else { none }
pub live is_late = @is_aiming and @trip.is_late()
pub live can_stay = @visit.game.can_stay()
pub live crossing = @visit.game.crossing()

// A journey can end while the question is open, and then there's nothing left to ask.
pub live question = if @visit.game.is_under_way() { @next_level } else { none }

task animate {
  run while not @visit.game.is_still()

  // A hidden tab gets no frames, so a long gap counts as a short one.
  await each_frame(elapsed => advance(min(elapsed, 50.0) / 1000.0))
}

fn advance(seconds: F64) {
  was_under_way = @visit.game.is_under_way()
  if @visit.advance(seconds) is some(report) { announce(report) }
  if was_under_way and @is_over { conclude() }
}

// After a reload during his last leap, the page opens on a journey that has only just ended.
task conclude_if_over {
  if @is_over { conclude() }
}

fn conclude() {
  enter_score()
  keeping.close(@visit)
}

fn enter_score() {
  if @visit.game.score() is some(earned) { records.enter(@level, earned) }
}

// The page shows, tells and sounds what has just happened. None of that changes the game.
fn announce(report: Report) {
  @spills.append(spills_of(report))
  @news = @news.after(report)
  sound.announce(report, @load)
}

// A landing on a stem loses that stem's seeds, and anything else loses them from his back.
fn spills_of(report: Report) -> List<Spill> {
  report.lost.filter_map(seed => {
    from = if report.happening is :landed(_) {
      @field.where_it_grew(seed)
    } else {
      @trip.position()
    }

    Spill { seed, from: try from }
  })
}

pub fn choose(chosen: Level) {
  if @visit.game.is_under_way() { @next_level = chosen } else { start(chosen) }
}

pub fn carry_on() { @next_level = none }

pub fn give_up() {
  if @question is some(chosen) { start(chosen) }
}

// This throws a journey away, so other files have to go through `choose`.
fn start(chosen: Level) {
  @next_level = none
  @visit = Visit(chosen)
  @news = News(@visit.game)
  @spills = []
  keep_bookmark()
}

// Only what the player does is kept, as it's done. So a tab that's left alone never takes the place
// of another, even if a leap lands there later.
fn keep_bookmark() { keeping.keep(@visit) }

pub fn take_aim(wanted: Aim) {
  if not @is_aiming or wanted == @aim { return }
  @visit.gaze.point(wanted)
  keep_bookmark()
}

pub fn leap() {
  if not @is_aiming { return }
  sound.leap()
  @visit.game.leap(@aim)
  keep_bookmark()
}

pub fn stay() {
  if not @can_stay { return }
  @visit.game.stay()
  enter_score()
  keep_bookmark()
}

pub fn cross() {
  if @crossing is none { return }
  @visit.game.cross()
  keep_bookmark()
}

pub fn drop_seed() {
  report = @visit.game.drop_seed() else return
  announce(report)
  keep_bookmark()
}
