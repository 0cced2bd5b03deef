.masthead {
  display: flex;
  align-items: center;
  justify-content: space-between;
  gap: 0.5rem;
  min-height: var(--masthead-height);
  padding: 0 clamp(0.6rem, 2.5vw, 1.5rem);
}

.wordmark {
  display: flex;
  align-items: center;
  gap: 0.5em;
  color: inherit;
  font: italic clamp(1rem, 3.6vw, 1.3rem) / 1.1 var(--font-heading);
  text-decoration: none;
  text-wrap: balance;
}

.wordmark svg {
  flex: none;
  width: 1.25em;
  height: 1.25em;
  fill: currentColor;
}

nav {
  display: flex;
  flex: none;
}

/* A phone has room only for the icons, but the words stay for screen readers. */
@media (max-width: 760px) {
  nav > * { padding-inline: 0.65rem; }

  nav span {
    position: absolute;
    width: 1px;
    overflow: hidden;
    clip-path: inset(50%);
  }
}
