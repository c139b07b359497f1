path { stroke-linecap: round; stroke-linejoin: round }
.turf { fill: var(--turf) }
.soil { fill: var(--soil) }
.topsoil { stroke: var(--turf); stroke-width: 10 }
.grit { stroke: #ffffff14; stroke-width: 6; stroke-dasharray: 2 61 9 97 1 43 5 131 }
.stone { fill: var(--stone); stroke: var(--outline); stroke-width: 1.5 }
.water { fill: var(--water) }
.shine { fill: none; stroke: #ffffff66; stroke-width: 3.5 }
.bark { fill: #85583a; stroke: #40281a; stroke-width: 2 }
.grain { stroke: #40281a; stroke-width: 3; opacity: 0.6 }
.door { fill: #d4553f; stroke: #40281a; stroke-width: 4 }
.lamp { fill: #ffdc7a; stroke: #40281a; stroke-width: 3 }
.cap { fill: #f0c58a; stroke: #40281a; stroke-width: 2 }
.sign { fill: #ffeec2; font: 700 17px var(--font-heading); letter-spacing: 2px; text-anchor: middle }
