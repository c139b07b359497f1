.dot { fill: white; stroke: var(--outline); stroke-width: 1.2 }
.ghost { fill: none; stroke: #ffffff70; stroke-width: 2 }
.safe { --tone: #2c6a1f }
.wasteful { --tone: #8f5a08 }
.bridging { --tone: #12688c }
.harmful { --tone: #b3301d }
.ring { fill: #ffffff55; stroke: var(--tone); stroke-width: 3 }
rect { fill: var(--tone); stroke: #ffffffaa }
text { fill: white; font-size: 14px; font-weight: 600; text-anchor: middle }
