.help { width: min(56rem, 100vw - 2rem); max-width: none }
h2 { outline: none }
.sides { display: grid; grid-template-columns: 1fr 13rem; gap: 32px }
ul { display: grid; gap: 12px; margin: 0; padding: 0; list-style: none }
li { margin: 0; padding-left: 14px; border-left: 7px solid }
.green { border-color: var(--bends) }
.blue { border-color: var(--bridges) }
.red { border-color: var(--folds); border-left-style: dotted }
.gray { border-color: var(--stone) }

.legend {
  position: absolute;
  inset: max(22vh, 100%) 8px auto;
  display: flex;
  gap: clamp(18px, 3vw, 36px);
  justify-content: center;
  color: var(--ink);
  font: italic clamp(0.95rem, 1.6vw, 1.3rem) var(--font-heading);
  pointer-events: none;
}

.legend li { padding-left: 7px }

@media (max-width: 45em) {
  .sides { grid-template-columns: 1fr }
}

@media (max-height: 31.25em) {
  .legend { top: 100% }
}
