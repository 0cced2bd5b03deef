.clue-tools {
  display: grid;
  gap: 0.5rem;
}

.segmented {
  display: flex;
  width: 100%;
  background: color-mix(in srgb, var(--rule) 55%, transparent);
}

.segmented button {
  flex: auto;
  padding-inline: 0.2rem;
}

/* It has room for two lines, so that the buttons below it stay put. */
#advice {
  min-height: 2lh;
  margin: 0;
  font-size: 0.9rem;
}

.row {
  --gap: 0.3rem;
}

select {
  width: auto;
}

.aids {
  fill: none;
  stroke: #d99400;
  stroke-width: 0.11;
  pointer-events: none;
}

.blocked {
  stroke: var(--wrong);
}

.spokes {
  stroke-width: 0.06;
  stroke-dasharray: 0.15 0.2;
}

.knob {
  fill: var(--paper);
}
