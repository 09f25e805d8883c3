.specimens { display: flex; flex-wrap: wrap; gap: 0.5rem; padding: 0.5rem 0; outline: none }
.specimens li {
  display: flex;
  align-items: center;
  gap: 0.25rem;
  margin: 0;
  padding-inline-start: 0.75rem;
  border-radius: var(--radius);
  background: var(--secondary);
  overflow-wrap: anywhere;
}
.series { display: flex; flex-flow: row wrap; align-items: end; gap: 0.75rem }
.series > :global(div) { flex: 1 1 8rem }
.series button { align-self: end }
hr { margin: 0 }
