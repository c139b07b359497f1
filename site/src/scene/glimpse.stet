// As much of a leap as he can see while he aims. What's drawn from this can't give the rest away.
import ../rules/forecast { Forecast }
import ../rules/point { Point }

const seconds_between_dots = 0.035
pub const ring_radius = 17.0

pub data Dot { at: Point, radius: F64 }

// The outcome is there only if he can see the leap to its end.
pub data Glimpse { dots: List<Dot>, outcome: Forecast? }

pub fn Glimpse.new(forecast: Forecast, sight: F64) -> Glimpse {
  (arc, seconds) = (forecast.course.arc, forecast.course.seconds())
  count = (min(seconds, sight) / seconds_between_dots).to_int_clamped(0, 100)
  dots = List.filled_by(count, index => {
    time = F64(index + 1) * seconds_between_dots
    Dot { at: arc.at(time / seconds), radius: 4.2 - 2.2 * time / sight }
  })

  Glimpse { dots, outcome: if seconds <= sight { some(forecast) } else { none } }
}
