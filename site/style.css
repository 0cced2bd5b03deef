@import "stet/look";

@palette { color: #1c48bd; gray: warm; buttons: ink }

:root {
  --font-heading: "Iowan Old Style", "Palatino Linotype", Palatino, Georgia, "Liberation Serif", serif;
  --font-size: 1rem;
  --background: light-dark(#f1ede3, #171613);
  --secondary: light-dark(#fffdf7, #2c2a24);
  --muted-foreground: light-dark(#5f594c, #b0a999);
  --masthead-height: 4.25rem;
  --rule: light-dark(#d5cfbf, #38352e);

  /* The discs are black in dark mode too, so nothing on the paper follows the theme. */
  --paper: #fffdf7;
  --ink: #16140f;
  --dot: #b9b2a0;
  --band: #2f63ee;
  --band-tint: #e6edfd;
  --right: #168555;
  --wrong: #dc3b22;
  --wrong-tint: #f9cfc4;
}

@media (max-width: 760px) {
  :root { --masthead-height: 3.4rem; }
}

.paper {
  background: var(--paper);
  color: var(--ink);
}

h1 {
  font: 400 clamp(1.6rem, 1rem + 2vw, 2.5rem) / 1.1 var(--font-heading);
}

.series {
  color: var(--muted-foreground);
  font-size: 0.95rem;
  font-variant-caps: all-small-caps;
  letter-spacing: 0.12em;
}

.primary {
  min-width: 7rem;
  min-height: 2.9rem;
}

.lesson {
  font: clamp(1rem, 0.9rem + 0.4vw, 1.17rem) / 1.4 var(--font-heading);
}

@keyframes appear {
  from { opacity: 0; }
}
