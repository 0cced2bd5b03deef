.rubber-band {
  fill: none;
  stroke: var(--band);
  stroke-width: 0.09;
  stroke-linecap: round;
  stroke-linejoin: round;
  pointer-events: none;
}

.pin {
  fill: var(--paper);
}

.pin.selected {
  fill: var(--band);
  stroke: var(--paper);
  stroke-width: 0.05;
}

.pin.closes {
  transform-box: fill-box;
  transform-origin: center;
  animation: beckon 0.8s ease-in-out infinite alternate;
}

.cursor {
  fill: color-mix(in srgb, var(--band) 16%, transparent);
  stroke-width: 0.04;
}

.reach {
  stroke-width: 0.07;
  stroke-dasharray: 0.15 0.2;
}

.sight-line {
  stroke-width: 0.025;
  opacity: 0.45;
}

.reach.blocked,
.tangle {
  stroke: var(--wrong);
}

.tangle {
  stroke-width: 0.14;
}

.refused {
  animation: fade-away 0.6s 1.2s forwards;
}

@keyframes beckon {
  to { transform: scale(1.5); }
}

@keyframes fade-away {
  to { opacity: 0; }
}

@media (prefers-reduced-motion: reduce) {
  .pin.closes { animation: none; stroke-width: 0.2; }
}
