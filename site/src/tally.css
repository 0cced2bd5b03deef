.tally {
  display: block;
}

.tally > div {
  display: grid;
  grid-template-columns: 1fr auto;
  align-items: center;
  gap: 0.15rem 0.75rem;
  padding: 0.7rem 0.1rem;
  border-bottom: 1px solid var(--rule);
}

dt {
  color: var(--foreground);
  font: 1.2rem var(--font-heading);
}

dd {
  margin: 0;
  text-align: end;
  font-variant-numeric: tabular-nums;
}

.pips {
  display: flex;
  flex-wrap: wrap;
  gap: 4px;
}

.pips span {
  width: 10px;
  height: 10px;
  border: 1.5px solid var(--pip, var(--muted-foreground));
  border-radius: 50%;
  background: var(--pip, none);
}

.pips .spare { border-style: dotted; }
.used { --pip: var(--band); }
.explained { --pip: var(--right); }
.over, .contradicted { --pip: var(--wrong); }
