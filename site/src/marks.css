.unexplained circle {
  fill: var(--wrong-tint);
}

.unexplained path {
  fill: none;
  stroke: var(--wrong-tint);
  stroke-width: 0.17;
}

.inside {
  fill: var(--band-tint);
}

.covered {
  color: var(--wrong);
}

.explained { fill: var(--right); }
.contradicted { fill: var(--wrong); }

.seal {
  stroke: var(--paper);
  stroke-width: 0.07;
  stroke-linecap: round;
  stroke-linejoin: round;
}

.seal path {
  fill: none;
  stroke-width: 0.085;
}

@media (prefers-reduced-motion: no-preference) {
  .seal { animation: stamp 0.25s cubic-bezier(0.3, 1.6, 0.6, 1); }
}

@keyframes stamp {
  from { scale: 0.3; }
}
