.masthead {
  display: flex;
  align-items: center;
  justify-content: space-between;
  gap: 0.5rem;
  min-height: 4.25rem;
  padding: 0 clamp(0.6rem, 2.5vw, 1.5rem);
}

.wordmark {
  display: flex;
  align-items: center;
  gap: 0.5em;
  color: inherit;
  font: italic clamp(1rem, 3.6vw, 1.3rem) / 1.1 var(--font-heading);
  text-decoration: none;
}

.wordmark svg {
  flex: none;
  width: 1.25em;
  height: 1.25em;
  fill: currentColor;
}
