.found {
  animation: appear 0.8s;
}

#score {
  display: flex;
  align-items: center;
  gap: 0.7rem;
  padding: 0.8rem 0.85rem;
  border-radius: var(--radius);
  outline: none;
  background: color-mix(in srgb, var(--right) 16%, transparent);
}

#score > :global(svg) {
  flex: none;
  width: 1.4rem;
  height: 1.4rem;
}

.segmented {
  display: grid;
  grid-auto-columns: 1fr;
  grid-auto-flow: column;
  width: 100%;
  background: color-mix(in srgb, var(--rule) 55%, transparent);
}

.caption {
  min-height: 2lh;
  font: italic 1.05rem / 1.4 var(--font-heading);
}
