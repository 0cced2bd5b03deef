.sending {
  display: grid;
  grid-template-columns: repeat(2, minmax(0, 1fr));
  gap: 0.3rem 0.5rem;
}

.sending a {
  height: auto;
  padding-inline: 0;
}
