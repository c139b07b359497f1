// The dotted arc of the leap that he's aiming, for as far as he can see.
import ../rules/forecast { Forecast }
import ../rules/journey { Report }
import ../rules/point { Point }
import ../words
import ./camera { Frame }
import ./glimpse { Glimpse, ring_radius }
import ./paths

pub view Guide(glimpse: Glimpse, frame: Frame) {
  <g class="guide">
    for index, dot in glimpse.dots key index {
      <circle class="dot" cx={dot.at.x} cy={-dot.at.y} r={dot.radius}/>
    }
    if glimpse.outcome is some(forecast) {
      // His own stem will have straightened by the time that he lands on it.
      if forecast.course.landing is :stem(grip) {
        <path class="ghost" d={paths.line(grip.stem.shape(), 0.0, grip.share())}/>
      }
      <Marker forecast={forecast} frame={frame}/>
    }
  </g>
}

view Marker(forecast: Forecast, frame: Frame) {
  at = forecast.course.arc.at(1.0)
  label = words.outlook(forecast)

  // The label is sized in pixels, so that it can be read on any screen.
  half = F64(label.char_count()) * 3.9 + 12.0
  clearance = ring_radius + 16.0 / frame.scale
  above = frame.keep_inside(Point { x: at.x, y: at.y + max(92.0, clearance) }, half + 6.0, 16.0)

  // If the figures would push it down onto the ring, it goes under the ring instead.
  corner = if above.y >= at.y + clearance {
    above
  } else {
    Point { ..above, y: min(above.y, at.y - clearance) }
  }

  <g class="marker {tone(forecast.report)}">
    <circle class="ring" cx={at.x} cy={-at.y} r={ring_radius}/>
    <g transform="translate({paths.xy(corner)}) scale({1.0 / frame.scale})">
      <rect x={-half} y="-14" width={2.0 * half} height="28" rx="14"/>
      <text y="5">{label}</text>
    </g>
  </g>
}

fn tone(report: Report) -> Literal {
  match report.happening {
    :landed(:folds) | :grounded(:soil | :water) => "harmful"
    :landed(:bridges) => "bridging"
    else => if report.lost.is_empty() { "safe" } else { "wasteful" }
  }
}
