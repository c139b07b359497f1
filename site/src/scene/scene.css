.scene {
  position: absolute;
  inset: 0;
  width: 100%;
  height: 100%;
  background: linear-gradient(var(--sky-top), var(--sky-low) 62%);
}
