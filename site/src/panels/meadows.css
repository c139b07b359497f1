.choice {
  display: grid;
  grid-template-columns: auto 1fr auto;
  gap: 14px;
  align-items: center;
  width: 100%;
  padding: 10px;
  border: 1px solid #0002;
  border-radius: 14px;
  text-align: start;
}

.choice:hover { background: white }
b { font: 700 1.15rem var(--font-heading) }
small { display: block }
.best { max-width: 5.5rem; text-align: center; text-wrap: balance }

.swatch {
  width: 58px;
  height: 58px;
  border-radius: 10px;
  background:
    radial-gradient(circle at 68% 30%, var(--sun) 8px, transparent 9px),
    linear-gradient(var(--sky-top), var(--sky-low) 62%, var(--near-grass) 62% 80%, var(--turf) 80%);
}

/* An upright phone has no room for a third column. */
@media (max-width: 27.5em) {
  .choice { grid-template-columns: auto 1fr; row-gap: 6px }
  .swatch { grid-row: span 2 }
  .best { max-width: none; text-align: start }
}
