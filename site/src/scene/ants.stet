import ../rules/point { Point }
import ./stems { Seed }

// A seed drops from where it was lost, and an ant comes and carries it off. CSS does the moving.
pub view FallenSeed(seed: Int, from: Point) {
  direction = if seed % 2 == 0 { 1 } else { -1 }

  <g
    class="spill"
    transform="translate({from.x} 0) scale({direction} 1)"
    style.--height="{-from.y}px"
    style.--scatter="{22 + seed * 29 % 55}px"
  >
    <g class="haul">
      <g class="fall"><Seed/></g>
      <g class="ant">
        <path class="legs" d="M-2-7l-8 7M0-7v7M2-7l8 7"/>
        <path class="feeler" d="M12-11q4-7 10-5"/>
        <ellipse cx="-13" cy="-8" rx="8" ry="5"/>
        <ellipse cy="-8" rx="6" ry="2.6"/>
        <circle cx="10" cy="-9" r="4.5"/>
      </g>
    </g>
  </g>
}
