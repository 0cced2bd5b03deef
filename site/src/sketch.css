.too-sharp,
.at-border {
  fill: var(--wrong-tint);
  stroke: var(--wrong);
  stroke-width: 0.1;
}

.uncut {
  fill: none;
  stroke: var(--dot);
  stroke-width: 0.08;
  stroke-dasharray: 0.25 0.2;
}

.misfit,
.too-thin {
  fill: color-mix(in srgb, var(--wrong) 22%, transparent);
  stroke: var(--wrong);
  stroke-width: 0.17;
  stroke-dasharray: 0.25 0.2;
}

.unshown {
  fill: none;
  stroke: color-mix(in srgb, var(--wrong) 35%, transparent);
  stroke-width: 0.55;
  stroke-linecap: round;
}

.decoy-tag {
  fill: #8a5a00;
  stroke: var(--paper);
  stroke-width: 0.16;
  stroke-linejoin: round;
  paint-order: stroke;
  font-size: 0.55px;
  font-weight: 700;
  letter-spacing: 0;
  text-anchor: middle;
  dominant-baseline: middle;
}
