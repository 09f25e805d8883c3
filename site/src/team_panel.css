.invitation { --gap: 0.6rem; background: var(--muted) }
.spelled { font: 600 1.35rem var(--font-code); letter-spacing: 0.04em; user-select: all }
