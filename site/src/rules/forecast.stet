// What a leap would do, found by trying it on a copy of the journey.
import ./flight { Aim, Flight }
import ./journey { Journey, Report }

pub data Forecast { course: Flight, report: Report }

pub fn Forecast.new(take journey: Journey, aim: Aim) -> Forecast {
  course = flight.leap(journey, aim)
  journey.take_off()
  report = match course.landing {
    :stem(grip) => journey.land(grip)
    :ground(x) => journey.come_down(x)
  }

  Forecast { course, report }
}
