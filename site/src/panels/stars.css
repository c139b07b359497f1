.stars { color: #00000026; font-size: var(--star-size, 1.3rem); line-height: 1; white-space: nowrap }
.earned { color: #f0a500 }

/* The fourth star is larger and violet, and shines once it's earned. */
.bumper { color: #8a3ffc38; font-size: 1.3em; line-height: 0.75 }
.bumper.earned { color: #8a3ffc; text-shadow: 0 0 0.12em var(--gold), 0 0 0.35em var(--gold) }

/* A contrast theme paints every star alike, so one that isn't earned is drawn hollow. */
@media (forced-colors: active) {
  .stars > :not(.earned) { -webkit-text-fill-color: Canvas; -webkit-text-stroke: 1px CanvasText }
}
