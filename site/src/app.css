header {
  position: absolute;
  inset: 0 0 auto;
  display: grid;
  grid-template: "title tally tools" / 1fr auto 1fr;
  gap: 8px 16px;
  align-items: start;
  padding: 14px 18px;
  color: var(--ink);
  pointer-events: none;
}

.board {
  grid-area: tally;
  overflow: hidden;
  border-radius: 14px;
  background: #fff8e6e0;
  box-shadow: 0 2px 10px #0002;
  color: #33290f;
}

hgroup { grid-area: title }
h1 { margin: 0; color: inherit; font-size: clamp(0.95rem, 1.75vw, 1.6rem); line-height: 1.2 }
p { margin: 0; color: inherit; font-size: 0.9rem }
.waiting { padding: 40vh 1rem 0; font: italic 1.1rem var(--font-heading); text-align: center }

@media (max-width: 45em) {
  header { grid-template: "title tools" "tally tally" / 1fr auto; padding: 10px 12px }
}

@media (max-height: 31.25em) {
  header { padding-top: 6px }
}

/* A small phone that's held sideways has no room for the title. */
@media (30em <= width <= 45em) and (max-height: 31.25em) {
  header { grid-template: "tally tools" / 1fr auto }
  hgroup { display: none }
}

@media (max-width: 45em), (max-height: 31.25em) {
  p { font-size: 0.75rem }
}

/* Nor has an upright one whose text is large, and there the buttons stay the size of a finger. */
@media (width < 20em) {
  header { --control-height: 44px }
  h1 { display: none }
}
