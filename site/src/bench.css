.bench {
  display: grid;
  grid-template-columns: repeat(auto-fit, minmax(min(22rem, 100%), 1fr));
  align-items: start;
  gap: 2rem 3rem;
}

.turns {
  display: grid;
  grid-template-columns: repeat(auto-fill, minmax(5.75rem, 1fr));
  gap: 0.5rem;
  padding: 0;
  list-style: none;
}
.turns li { margin: 0 }
.turns button {
  display: flex;
  align-items: center;
  justify-content: center;
  gap: 0.4rem;
  width: 100%;
  min-height: 2.75rem;
  border: 1px solid transparent;
  border-radius: var(--radius);
  font: 600 1rem var(--font-code);
  opacity: 1;
}
.turns .turn-waiting { border: 1px dashed var(--input); color: var(--muted-foreground) }
.turns .turn-skipped { background: var(--warning-soft); color: var(--warning) }
.turns .turn-sealed { background: var(--selected); color: var(--primary-text) }
.turns [aria-current] { border: 2px solid var(--foreground); color: var(--foreground) }
