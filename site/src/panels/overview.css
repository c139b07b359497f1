svg { display: block; width: 100%; aspect-ratio: 400 / 37; max-height: 44px; contain: inline-size }
.ground { stroke: #7a5c3c; stroke-width: 2.5; stroke-linecap: round }
.puddle { stroke: #4aa8d8; stroke-width: 3.5 }
.stalk { stroke: var(--bends) }
.ear { fill: var(--gold); stroke: #8a5410; stroke-width: 0.7 }
.house { fill: #85583a }
.here { fill: #e5483b; stroke: white; stroke-width: 1.5 }

@media (max-height: 31.25em) {
  svg { display: none }
}
