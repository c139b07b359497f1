.hopper { stroke: #24381a; stroke-width: 1.6; stroke-linecap: round; stroke-linejoin: round }
.body { fill: #b9de4a }
.wing { fill: #6fa833 }
.thigh { fill: #d3ec6c }
.scarf { fill: #e5483b }
.eye { fill: white }
.pupil { fill: #1c2414; stroke: none }
.belly { fill: none; stroke-width: 1.1 }
.leg, .feelers { fill: none; stroke: var(--limbs) }
.leg { stroke-width: 2.6 }
