.names {
  display: grid;
  grid-template-columns: repeat(2, minmax(0, 1fr));
  gap: 0.3rem 0.5rem;
}

.names small {
  grid-column: 1 / -1;
}
