import ../rules/point { Point }
import ./stems { Seed }

// A seed drops from where it was lost, and an ant comes and carries it off. CSS does the moving.
pub view FallenSeed(seed: Int, from: Point) {
  direction = if seed % 2 == 0 { 1 } else { -1 }

  <g
    class="spill"
    transform="translate({from.x} 0) scale({direction} 1)"
    style.--height="{-from.y}px"
    style.--scatter="{22 + seed * 29 % 55}px"
  >
    <g class="haul">
      <g class="fall"><Seed/></g>
      <g class="ant">
        <path class="legs" d="M-2-7l-6 7M0-7v7M2-7l6 7M10-11q3-6 8-5"/>
        <ellipse cx="-10" cy="-8" rx="6.5" ry="4.5"/>
        <ellipse cy="-8" rx="4.5" ry="2.8"/>
        <circle cx="8" cy="-9" r="3.8"/>
      </g>
    </g>
  </g>
}
