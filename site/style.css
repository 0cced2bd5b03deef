@import "stet/look";

@palette { color: #2456d6; gray: warm; buttons: ink }

:root {
  --font-heading: "Iowan Old Style", "Palatino Linotype", Palatino, Georgia, "Liberation Serif", serif;

  /* The discs are black in dark mode too, so nothing on the paper follows the theme. */
  --paper: #fffdf7;
  --ink: #16140f;
  --dot: #a9a290;
  --band: #2f63ee;
  --wrong: #dc3b22;
}

body {
  background: light-dark(#efebe1, #171613);
}

.paper {
  background: var(--paper);
  color: var(--ink);
}
