.paper {
  grid-area: board;
  align-self: start;
  padding: clamp(2px, min(1.5vw, 3vh), 18px);
  overflow: hidden;
  border-radius: 6px;
  box-shadow: 0 1px 2px #0002, 0 14px 40px -14px #0005;
}

.paper:has(:focus-visible) {
  outline: 2px solid var(--ring);
  outline-offset: 3px;
}

svg {
  display: block;
  width: 100%;
  overflow: visible;
  outline: none;
  cursor: crosshair;
  touch-action: none;
  user-select: none;
  -webkit-user-select: none;
  -webkit-tap-highlight-color: transparent;
}

svg.locked {
  cursor: default;
  touch-action: auto;
}

.erased :global(.erasable) {
  visibility: hidden;
  opacity: 0;
  transition: opacity 1.3s ease-in-out, visibility 1.3s;
}
