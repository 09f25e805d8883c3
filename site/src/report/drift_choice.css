.drift { padding-top: 1rem; border-top: 1px solid var(--border) }
.drift label { margin-bottom: 0.25rem; font-weight: 600; print-color-adjust: exact }
.drift p { margin: 0 }
