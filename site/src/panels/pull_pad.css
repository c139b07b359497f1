svg { position: absolute; inset: 0; width: 100%; height: 100%; outline: none; touch-action: none }
.ready { cursor: grab }
.ready:active { cursor: grabbing }
.band { fill: #ffffff30; stroke: white; stroke-width: 2.5 }
.limit { fill: none; stroke-width: 1.5; stroke-dasharray: 3 9; opacity: 0.7 }
.knob { fill: var(--gold) }
