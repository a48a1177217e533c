.stage { position: relative }

canvas {
  display: block;
  width: 100%;
  height: clamp(16rem, min(100dvh - 22.5rem, 70vw), 42rem);
}

.dashboard {
  position: absolute;
  top: 0;
  right: 1.25rem;
  display: flex;
  align-items: center;
  gap: 1rem;
}

.speed {
  font: 800 1.35rem var(--font-heading);
  font-variant-numeric: tabular-nums;
}
