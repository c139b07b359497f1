// What the page says about a move.
import ./rules/forecast { Forecast }
import ./rules/journey { Happening, Journey, Limit, Report }
import ./rules/levels { Level }
import ./rules/news { News }
import ./rules/score { Score }

table story(happening: Happening) -> Str {
  :landed(:bends)   => "The stem bends, and holds."
  :landed(:shakes)  => "The stiff stem shakes."
  :landed(:bridges) => "The stem bows into a bridge."
  :landed(:folds)   => "Too heavy, too high! The stem folds."
  :grounded(:soil)  => "Thud!"
  :grounded(:stone) => "A stone gives back all of your push."
  :grounded(:water) => "Splash! You paddle to the bank."
  :grounded(:home)  => "Home at last!"
  :crossed          => "Across, without spending a jump."
  :dropped          => "That's a little lighter."
}

table headline(happening: Happening) -> Str {
  :landed(:bends)   => "Bends"
  :landed(:shakes)  => "Shakes"
  :landed(:bridges) => "Bridges"
  :landed(:folds)   => "Folds!"
  :grounded(:soil)  => "Soil"
  :grounded(:stone) => "Stone"
  :grounded(:water) => "Water!"
  :grounded(:home)  => "Home"
  :crossed          => "Across"
  :dropped          => "Dropped"
}

table excuse(limit: Limit) -> Str {
  :pack   => "Your pack is full."
  :bridge => "One more seed would have folded the bridge."
  :perch  => "One more seed would fold your perch."
}

pub fn outlook(forecast: Forecast) -> Text {
  report = forecast.report
  var text: Text = headline(report.happening)
  if report.picked > 0 { text.add(" · pick {report.picked}") }
  if report.lost.size > 0 { text.add(" · {report.lost.size} to the ants") }
  if forecast.is_dead_end { text.add(" · dead end") }
  text
}

pub fn seeds(count: Int) -> Text { count.with_noun("seed", "seeds") }

fn jumps(count: Int) -> Text { count.with_noun("jump", "jumps") }

pub fn seeds_in_jumps(earned: Score) -> Text {
  spent = earned.jumps else return seeds(earned.seeds)
  "{seeds(earned.seeds)} in {jumps(spent)}"
}

pub fn news(latest: News) -> Text {
  match latest {
    :how_to_leap =>
      "Press anywhere, pull back, and let go to leap. Land among the seeds to pick them."
    :welcome_back => "Welcome back."
    :moved(reports) => reports.map(account).join(" ")
  }
}

fn account(report: Report) -> Text {
  var text: Text = story(report.happening)
  if report.picked > 0 { text.add(" You pick {seeds(report.picked)}.") }
  if report.stopped_by is some(limit) { text.add(" {excuse(limit)}") }
  if report.lost.size > 0 { text.add(" The ants get {seeds(report.lost.size)}.") }
  text
}

pub fn stakes(trip: Journey) -> Text {
  told = "You carry {seeds(trip.load())}, and have {jumps(trip.jumps_left)} left."
  if trip.stored() == 0 { return told }
  "{told} The {seeds(trip.stored())} that you've stored won't count unless you stay for winter."
}

// These two are for a journey that has ended, which has no score unless he stayed.
pub fn verdict(level: Level, score: Score?) -> Text {
  earned = score else return "Winter came first"
  match level.stars(earned.seeds) {
    0 => "A hungry winter"
    1 => "Just enough"
    2 => "A snug winter"
    3 => "A feast until spring!"
    else => "A bumper crop!"
  }
}

pub fn summary(level: Level, score: Score?, stored: Int) -> Text {
  if score is some(earned) {
    return with_next_star("You stored {seeds_in_jumps(earned)}.", level, earned.seeds)
  }

  if stored > 0 {
    return "You never got back to the {seeds(stored)} that you had stored."
  }

  "Your jumps ran out before you got home. Thick stems throw you further, and bridges are free."
}

pub fn larder(level: Level, trip: Journey) -> Text {
  with_next_star("You have {seeds(trip.stored())} stored.", level, trip.stored())
}

fn with_next_star(told: Str, level: Level, stored: Size) -> Text {
  more = level.to_next_star(stored) else return told
  prize = if level.stars(stored) == 0 { "a star, and last the winter" } else { "another star" }
  "{told} It takes {more} more to earn {prize}."
}
