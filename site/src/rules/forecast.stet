// What a leap would do, found by trying it on a copy of the journey.
import ./bridge
import ./flight { Aim, Flight }
import ./journey { Journey, Report }

// A dead end is a bridge that will offer no crossing.
pub data Forecast { course: Flight, report: Report, is_dead_end: Bool }

pub fn Forecast.new(take journey: Journey, aim: Aim) -> Forecast {
  course = flight.leap(journey, aim)
  journey.take_off()
  report = match course.landing {
    :stem(grip) => journey.land(grip)
    :ground(x) => journey.come_down(x)
  }

  // After his last jump, winter comes before he can cross.
  is_dead_end = report.happening == :landed(:bridges)
    and (journey.jumps_left == 0 or bridge.find(journey) is none)
  Forecast { course, report, is_dead_end }
}
