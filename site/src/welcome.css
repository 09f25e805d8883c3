.welcome {
  display: grid;
  grid-template-columns: repeat(auto-fit, minmax(min(22rem, 100%), 1fr));
  align-items: center;
  gap: 2.5rem;
  padding-block: clamp(0rem, 3vw, 2rem);
}
.welcome h1 { font-size: clamp(2rem, 5vw, 3.25rem); line-height: 1.08 }
.welcome p { font-size: 1.125rem; max-width: 32rem }
.tags { display: flex; gap: 0.75rem }
.tags .code { font-size: clamp(1rem, 3vw, 1.5rem); rotate: -4deg }
.tags .code:nth-child(2) { rotate: 3deg }

.how {
  display: grid;
  grid-template-columns: repeat(auto-fit, minmax(14rem, 1fr));
  gap: 2rem;
  padding: 0;
  list-style: none;
}
.how li { margin: 0 }
.how li::before { content: counter(list-item); font: 2rem var(--font-heading); color: var(--primary-text) }
.how p { margin-top: 0.25rem; color: var(--muted-foreground) }
