// The ground that he can land on: soil, stones, puddles and home.
import ../rules/meadow { Meadow, Span }
import ./paths { scenery_from, scenery_to, soil_depth }

pub view Land(meadow: Meadow) {
  live turf = paths.grass(3, 30.0, 13.0)

  <path class="turf" d={@turf}/>
  <Home x={meadow.home_x}/>
  for stone in meadow.stones key stone.from.to_int_clamped() { <Stone span={stone}/> }
  <rect class="soil" x={scenery_from} width={scenery_to - scenery_from} height={soil_depth}/>
  <path class="topsoil" d="M{scenery_from} 4H{scenery_to}"/>
  <path
    class="grit"
    d="M{scenery_from} 26H{scenery_to}M{scenery_to} 47H{scenery_from}M0 74H{scenery_to}"
  />
  for puddle in meadow.puddles key puddle.from.to_int_clamped() { <Puddle span={puddle}/> }
}

view Stone(span: Span) {
  (radius, crown) = (span.radius(), span.crown())

  <path class="stone" d="M{span.from} 0A{radius} {crown} 0 0 1 {span.to} 0Z"/>
  <path
    class="shine"
    d="M{span.from + radius * 0.4} {crown * -0.5}q{radius * 0.2} {crown * -0.28} {radius * 0.55} {crown * -0.3}"
  />
}

view Puddle(span: Span) {
  <path
    class="water"
    d="M{span.from} -2H{span.to}C{span.to - 10.0} 52 {span.from + 10.0} 52 {span.from} -2Z"
  />
  <path class="shine" d="M{span.from + 30.0} 8h44m14 0h12M{span.middle()} 20h36"/>
}

// Home is a hollow stump, with a lamp lit in the window.
view Home(x: F64) {
  <g transform="translate({x} 0)">
    <path
      class="bark"
      d="M-112 0Q-66-20-68-110L-72-250L-40-232L-12-272L30-240L70-262L112-228L108-100Q108-20 160 0Z"
    />
    <path class="grain" d="M-48-205V-130M88-210V-90M-14-228v40M70-70v50M-56-90l-6 60"/>
    <path class="door" d="M-38 0V-58a38 38 0 0 1 76 0V0Z"/>
    <path class="grain" d="M-13-90V0M13-90V0"/>
    <circle class="lamp" cx="-25" cy="-42" r="4"/>
    <circle class="lamp" cx="36" cy="-160" r="24"/>
    <path class="grain" d="M36-184v48M12-160h48"/>
    <path class="cap" d="M-70-168q-44-8-44 14h45ZM110-140q40-8 40 14h-41Z"/>
    <text class="sign" y="-108">"HOME"</text>
  </g>
}
