.stalk, .supple, .frail { stroke: var(--outline); stroke-width: 1.2; stroke-linejoin: round }
.stalk { fill: var(--bends); transition: fill 1s }
.supple { fill: var(--bridges) }
.frail { fill: var(--folds) }
.cracks { fill: none; stroke: #ffe9d6; stroke-dasharray: 3 11 }
.leaf { fill: var(--turf) }
.awns { fill: none; stroke: var(--awns); stroke-width: 1.4; stroke-linecap: round }
.folded .stalk { fill: #b79a66 }
.seed { fill: var(--gold); stroke: #8a5410; stroke-width: 1.4; stroke-linecap: round }
