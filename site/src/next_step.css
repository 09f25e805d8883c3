.next-step {
  display: flex;
  flex-flow: row wrap;
  align-items: center;
  gap: 1rem 2rem;
  border-color: transparent;
  background: var(--selected);
  outline: none;
}
.next-step > div:first-child { flex: 1 1 22rem }
.next-step p { margin-top: 0.25rem }
.next-step button:not(.primary) { background: var(--card); box-shadow: 0 0 0 1px var(--border) }
