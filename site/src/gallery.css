.gallery {
  display: grid;
  gap: 1.25rem;
  max-width: 78rem;
  margin: auto;
  padding: 0.5rem clamp(0.8rem, 2.5vw, 1.5rem) 3rem;
}

header {
  display: flex;
  flex-wrap: wrap;
  align-items: baseline;
  justify-content: space-between;
  gap: 0.25rem 1rem;
}

ul {
  display: grid;
  grid-template-columns: repeat(auto-fill, minmax(min(11rem, 40vw), 1fr));
  gap: 1.6rem 1.1rem;
  margin: 0;
  padding: 0;
  list-style: none;
}

li {
  margin: 0;
}

a {
  display: grid;
  color: inherit;
  text-decoration: none;
}

.paper {
  --ray-width: 0.06;

  width: 100%;
  margin-bottom: 0.4rem;
  border-radius: 5px;
  box-shadow: 0 1px 2px #0002;
  transition: translate 0.2s, box-shadow 0.2s;
}

a:hover .paper {
  translate: 0 -3px;
  box-shadow: 0 10px 22px -10px #0006;
}

strong {
  font: 1.15rem / 1.25 var(--font-heading);
}

.best {
  display: flex;
  align-items: center;
  gap: 0.3rem;
  margin-top: 0.15rem;
  font-size: 0.85rem;
}

.par > :global(svg) {
  color: light-dark(#b07c00, #f0c24b);
  fill: currentColor;
}
