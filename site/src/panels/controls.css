footer {
  position: absolute;
  inset: auto 0 0;
  display: grid;
  gap: 12px;
  max-width: 58rem;
  margin: 0 auto;
  padding: 0 14px 16px;
  color: var(--cream);
  pointer-events: none;
}

p { margin: 0; font: italic 1.1rem/1.25 var(--font-heading); text-align: center; text-wrap: balance }

/* A press that just misses a slider starts no pull, though one on the rest of the footer does. */
.moves {
  display: grid;
  grid-template-columns: 1fr 1fr auto;
  gap: 10px 22px;
  align-items: center;
  pointer-events: auto;
}

label { gap: 2px; color: #e6d8bd; font-variant-numeric: tabular-nums; white-space: nowrap }
b { color: var(--cream) }
small { margin-left: 0.3em; color: #ffb99c }
input { width: 100%; accent-color: var(--gold); appearance: auto; color-scheme: dark }
input::-webkit-slider-thumb, input::-webkit-slider-runnable-track { all: revert }
.buttons { display: grid; grid-template-columns: auto auto auto; gap: 8px }

button {
  height: 44px;
  border: 1px solid #ffffff40;
  background: #ffffff18;
  color: var(--cream);
}

button:enabled:not([aria-disabled=true]):hover { filter: brightness(1.07) }
.leap { min-width: 7rem; background: var(--gold); color: #3a2606; font-weight: 700 }
.cross:enabled { background: var(--bridges); color: #06283a }

/* At home and at the end, one button covers two that are no use there, so that Leap doesn't move. */
.cross { grid-area: 1 / 2 }
.drop { grid-area: 1 / 3 }
.instead { grid-area: 1 / 2 / 2 / 4; background: var(--cream); color: #33290f; font-weight: 700 }
.buttons:has(.instead) :is(.cross, .drop) { visibility: hidden }

@media (forced-colors: active) {
  [aria-disabled=true] { color: GrayText }
}

@media (max-width: 45em) {
  p { font-size: 1rem }
  .moves { grid-template-columns: 1fr 1.3fr; column-gap: 14px }
  .buttons { grid-column: 1 / -1 }
  button { padding-inline: 6px }
  .leap { min-width: 5rem }
}

@media (max-width: 25em) {
  label { font-size: 0.8rem }
  small { font-size: 0.7rem }
  button { line-height: 1; white-space: normal }
}

/* With large text, what the stem takes goes on a line of its own. */
@media (width < 20em) {
  .moves { --control-height: 44px; grid-template-columns: 1fr 1fr; align-items: end }
  small { display: block; margin: 0 }
  button { min-height: max(44px, 2.25em) }
}

@media (max-height: 31.25em) {
  footer { gap: 4px; padding-bottom: 6px }
  .moves { row-gap: 6px }
  button { height: 38px }
  p { font-size: 0.95rem }
}

/* A very short window has room for only one row, and a touch screen's larger words crowd that row. */
@media (width >= 40em) and (height < 20em), (45em < width < 54em) and (pointer: coarse) {
  .moves { grid-template-columns: 1fr 1.5fr auto; column-gap: 14px }
  .buttons { grid-column: auto }
  label { font-size: 0.8rem }
  small { font-size: 0.7rem }
}
