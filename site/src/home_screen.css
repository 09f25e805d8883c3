.studies {
  display: grid;
  grid-template-columns: repeat(auto-fill, minmax(min(19rem, 100%), 1fr));
  gap: 1rem;
  padding: 0;
}
.study { position: relative; display: flex; flex-direction: column; gap: 0.35rem; margin: 0; overflow-wrap: anywhere }
.study:hover { border-color: var(--ring) }
.study a { color: inherit; text-decoration: none }
.standing { margin-top: auto; padding-top: 0.5rem }

/* The title's link covers its whole card. */
.study a::after { content: ""; position: absolute; inset: 0 }

.join { max-width: 23rem; margin-top: 1.5rem }
