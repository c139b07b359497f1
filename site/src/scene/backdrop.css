.sun { fill: var(--sun) }
.cloud { fill: var(--cloud) }
.far-hills { fill: var(--far-hills) }
.near-hills { fill: var(--near-hills) }
.far-grass { fill: var(--far-grass) }
.near-grass { fill: var(--near-grass) }
.flower-stalk { fill: none; stroke: var(--near-grass); stroke-width: 3 }
.petals { stroke: var(--petals); stroke-width: 8; stroke-linecap: round }
.flower-eye { fill: var(--near-grass) }
