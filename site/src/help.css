.help {
  width: 41rem;
  font-size: 0.95rem;
}

h2,
h3 {
  font: 1.25rem var(--font-heading);
  outline: none;
}

h2 {
  font-size: 1.8rem;
}
