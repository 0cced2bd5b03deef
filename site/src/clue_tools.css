.clue-tools {
  display: grid;
  gap: 0.5rem;
}

.segmented {
  display: flex;
  width: 100%;
  background: color-mix(in srgb, var(--rule) 55%, transparent);
}

.segmented button {
  flex: auto;
  padding-inline: 0.2rem;
}

/* It has room for two lines, so that the buttons below it stay put. */
#advice {
  min-height: 2lh;
  margin: 0;
  font-size: 0.9rem;
}

/* It keeps both rows while no disc is selected, so that Undo doesn't move from under the pointer. */
.clue-buttons {
  container-type: inline-size;
  display: grid;
  grid-template: 1fr 1fr / auto auto auto 1fr;
  justify-items: start;
  gap: 0.3rem;
}

.remove-all {
  grid-area: 2 / 3 / auto / -1;
  justify-self: end;
}

@container (max-width: 21rem) {
  .resize-all {
    grid-area: 2 / 1 / auto / 3;
  }
}

select {
  width: auto;
}

.aids {
  fill: none;
  stroke: #d99400;
  stroke-width: 0.11;
  pointer-events: none;
}

.blocked {
  stroke: var(--wrong);
}

.spokes {
  stroke-width: 0.06;
  stroke-dasharray: 0.15 0.2;
}

.knob {
  fill: var(--paper);
}
