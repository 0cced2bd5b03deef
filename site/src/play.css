/* An author's words may be one long word, or have runs of spaces. */
h1 {
  overflow-wrap: anywhere;
  white-space: pre-wrap;
}
