.verdict { padding: clamp(1.25rem, 3vw, 2rem) }
.verdict h2 { font-size: clamp(1.3rem, 3vw, 1.75rem); line-height: 1.2 }
.headline { font-size: 2.2em; line-height: 1; color: var(--warning) }

.split-bar { display: flex; width: 100%; height: 2.5rem; overflow: hidden; border-radius: var(--radius) }
.split-bar, .swatch { print-color-adjust: exact }
.swatch { display: inline-block; width: 0.8em; height: 0.8em; margin-inline-end: 0.45em; border-radius: 2px }
.source-specimens { background: #4a9160 }
.source-tendency { background: #b4501e }
.source-disagreement, .source-either { background: #e58f3c }
.source-inconsistency { background: #f0cb6a }

.parts {
  display: grid;
  grid-template-columns: repeat(auto-fit, minmax(12rem, 1fr));
  gap: 1.25rem 2rem;
  padding: 0;
  list-style: none;
}
.parts li, .parts p { margin: 0 }
.share { font-size: 1.5rem; font-weight: 600 }
