.too-sharp {
  fill: var(--wrong-tint);
  stroke: var(--wrong);
  stroke-width: 0.1;
}
