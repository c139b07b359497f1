.winter, .frost { position: absolute; inset: 0; pointer-events: none }

.frost {
  background:
    radial-gradient(ellipse 80% 85% at 50% 75%, transparent 55%, #f4faffd0),
    linear-gradient(#b9cde677, #b9cde622);
  transition: opacity 2s;
}

.flake {
  position: absolute;
  top: -10px;
  width: var(--size);
  height: var(--size);
  border-radius: 50%;
  background: white;
  animation: snow var(--seconds) var(--delay) linear infinite;
}

@keyframes snow {
  85% { opacity: 0.9 }
  100% { translate: -7vw 82vh; opacity: 0 }
}

@media (prefers-reduced-motion: reduce) {
  .flake { animation: none }
}
