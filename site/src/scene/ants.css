.haul { animation: haul 7s linear both }
.fall { animation: fall 2.4s both }
.ant { fill: var(--ant); animation: arrive 2.2s linear both }
.legs, .feeler { fill: none; stroke: var(--ant); stroke-width: 1.4 }
.legs { animation: scurry 0.14s 50 alternate }

@keyframes haul {
  10%, 35% { transform: translateX(var(--scatter)) }
  85% { opacity: 1 }
  100% { transform: translateX(calc(var(--scatter) + 190px)); opacity: 0 }
}

@keyframes fall {
  0% { transform: translate(0, var(--height)) rotate(-200deg); animation-timing-function: ease-in }
  30%, 44%, 90% { transform: translate(-14px, -6px) rotate(90deg) }
  37%, 100% { transform: translate(-14px, -18px) rotate(90deg) }
}

@keyframes arrive {
  0% { transform: translateX(-100px); opacity: 0 }
  30% { opacity: 1 }
}

@keyframes scurry {
  to { transform: scaleX(0.55) }
}
