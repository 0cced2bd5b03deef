.dots {
  stroke: var(--dot);
  stroke-width: 0.12;
  stroke-linecap: round;
}

.disc {
  fill: currentColor;
}

.stripe {
  fill: none;
  stroke: currentColor;
  stroke-width: 0.17;
}

.turned {
  rotate: var(--angle);
}

@media (prefers-reduced-motion: no-preference) {
  .clue:not(.erasable) { transition: rotate 0.9s ease-in-out; }
}
