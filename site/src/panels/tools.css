.tools { grid-area: tools; justify-self: end; display: flex; gap: 6px; pointer-events: auto }
button { border: 0; background: #fff8e6e0; box-shadow: 0 2px 10px #0002; color: #33290f }
button:hover { background: white }
