.desk {
  display: grid;
  grid-template: "caption" "board" "panel" / minmax(0, 40rem);
  justify-content: center;
  gap: 0.9rem;
  padding: 0 0.6rem 2rem;
  outline: none;
}

.desk > :global(header) {
  grid-area: caption;
  display: grid;
  gap: 0.35rem;
}

.desk > :global(header) > :global(*),
.desk > :global(section) > :global(*) {
  margin: 0;
}

/* On a phone the board is below these words, and mustn't jump when they change. */
.desk :global(.lesson) {
  min-height: 3lh;
}

.desk > :global(section) {
  grid-area: panel;
  display: grid;
  align-content: start;
  gap: 1rem;
}

/* It has room for two lines, so that the buttons below it stay put. */
#status {
  display: flex;
  align-items: center;
  min-height: calc(2lh + 1.1rem);
  padding: 0.5rem 0.85rem;
  border-radius: var(--radius);
  background: color-mix(in srgb, var(--tone, var(--band)) 14%, transparent);
}

.refusal {
  --tone: var(--wrong);
}

.tools {
  display: grid;
  grid-template-columns: repeat(4, 1fr);
  gap: 0.4rem;
}

.tools button {
  flex-direction: column;
  gap: 0.2rem;
  height: auto;
  padding: 0.55rem 0;
}

@media (min-width: 800px), (min-width: 568px) and (orientation: landscape) {
  .desk {
    /* The paper is square, so its column is never wider than the room below the top bar is tall. */
    --paper-size: min(max(19rem, 100dvh - 6rem), 100dvh - var(--masthead-height) - 0.4rem);

    grid-template:
      "board caption" auto
      "board panel" 1fr
      / minmax(0, var(--paper-size)) minmax(17rem, 22rem);
    gap: 1.4rem clamp(1.2rem, 4vw, 3.5rem);
    padding: 0 1.5rem 1.5rem;
  }

  .desk > :global(header) {
    gap: 0.6rem;
    padding-top: 0.5rem;
  }

  /* It stays in view while the controls beside it are scrolled. */
  .desk > :global(.paper) {
    position: sticky;
    top: 0.4rem;
  }
}

/* On a phone that's on its side, the paper has the first claim on the width. */
@media (568px <= width < 800px) and (orientation: landscape) {
  .desk {
    grid-template-columns: minmax(0, var(--paper-size)) minmax(17rem, 1fr);
    column-gap: 0.9rem;
    padding-inline: 0.6rem;
  }
}
