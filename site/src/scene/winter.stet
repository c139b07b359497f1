const first_flake_at = 14
const flakes_a_jump = 5

// Frost creeps in from the edges, and the snow thickens, as the last jumps are spent.
pub view Winter(jumps_left: Int) {
  chill = max(first_flake_at + 1 - jumps_left, 0)

  <div class="winter" aria-hidden="true">
    <div class="frost" style.opacity="{100 * chill / (first_flake_at + 1)}%"></div>
    for flake in 0..chill * flakes_a_jump {
      <i
        class="flake"
        style.left="{flake * 37 % 107}%"
        style.--size="{4 + flake % 5}px"
        style.--seconds="{7 + flake * 5 % 7}s"
        style.--delay="{flake * 613 % 6000}ms"
      ></i>
    }
  </div>
}
