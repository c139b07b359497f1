// As much of a leap as he can see while he aims. What's drawn from this can't give the rest away.
import ../rules/forecast { Forecast }
import ../rules/point { Point }
import ./camera { Area }

const seconds_between_dots = 0.035
pub const ring_radius = 17.0

pub data Dot { at: Point, radius: F64 }

// The outcome is there only if he can see the leap to its end.
pub data Glimpse { dots: List<Dot>, outcome: Forecast? }

pub fn Glimpse.new(forecast: Forecast, sight: F64) -> Glimpse {
  (arc, seconds) = (forecast.course.arc, forecast.course.seconds())
  count = (min(seconds, sight) / seconds_between_dots).to_int_clamped(0, 100)
  dots = List.filled_by(count, index => {
    time = F64(index + 1) * seconds_between_dots
    Dot { at: arc.at(time / seconds), radius: 4.2 - 2.2 * time / sight }
  })

  Glimpse { dots, outcome: if seconds <= sight { some(forecast) } else { none } }
}

// These are the boxes round the dots and the ring. The label keeps itself in sight.
pub fn Glimpse.areas(self) -> List<Area> {
  // This allows for an outline, and for the camera, which stops within a millimeter of him.
  rim = 2.5
  var areas = @dots.map(dot => Area.around(dot.at, dot.radius + rim))
  if @outcome is some(forecast) {
    areas.push(Area.around(forecast.course.arc.at(1.0), ring_radius + rim))
  }

  areas
}
