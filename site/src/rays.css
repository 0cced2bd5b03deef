.rays {
  stroke: var(--ink);
  stroke-width: var(--ray-width, 0.035);
  animation: appear 1s;
}

@media (prefers-reduced-motion: no-preference) {
  .turning { animation: turn 400s linear infinite; }
}

@keyframes turn {
  to { rotate: 1turn; }
}
