.invitation { --gap: 0.6rem; background: var(--muted) }
.spelled { font: 600 1.35rem var(--font-code); letter-spacing: 0.04em; user-select: all }
.team li, .newcomers li { display: flex; align-items: center; gap: 0.75rem }
.team li > div { flex: 1; min-width: 0; overflow-wrap: anywhere }
.newcomers li { flex-wrap: wrap }
.newcomers b { flex: auto; max-width: calc(100% - 3.5rem); overflow-wrap: anywhere }
