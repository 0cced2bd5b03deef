.dots {
  stroke: var(--dot);
  stroke-width: 0.12;
  stroke-linecap: round;
}

.disc {
  fill: currentColor;
}

.stripe {
  fill: none;
  stroke: currentColor;
  stroke-width: 0.17;
}
