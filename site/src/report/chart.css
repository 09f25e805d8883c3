.chart { display: grid; grid-template-columns: 9rem 1fr 8.5rem; column-gap: 1.25rem; print-color-adjust: exact }
.chart ul, .chart li { display: grid; grid-column: 1 / -1; grid-template-columns: subgrid; margin: 0; padding: 0 }
.chart li { align-items: center; break-inside: avoid }
.chart li:nth-child(odd) { background: color-mix(in srgb, var(--foreground) 3.5%, transparent) }
.name { padding-inline-start: 0.6rem; overflow-wrap: anywhere }
.figure, .axis-unit { padding-inline-end: 0.6rem; text-align: end; font-variant-numeric: tabular-nums }
.figure:not(.muted) { font-weight: 600 }

.track { position: relative; align-self: stretch; min-height: 2.75rem }
.track i { position: absolute }
.gridline { inset-block: 0; border-left: 1px solid var(--border) }
.gridline.zero { border-color: var(--muted-foreground) }
.estimate { inset-block: 12%; width: 3px; translate: -50%; border-radius: 2px; background: var(--foreground) }
.bar { inset-block: 26%; left: 0; border-radius: 0 3px 3px 0; background: var(--ink) }

.axis { position: relative; grid-column: 2; height: 1.75rem }
.axis span { position: absolute; translate: -50% }
.axis, .axis-unit { padding-top: 0.3rem; color: var(--muted-foreground); font-size: 0.8rem }

.legend { display: flex; flex-wrap: wrap; gap: 0.25rem 1.25rem; max-width: none }
.marker { display: inline-block; width: 10px; height: 10px; margin-inline-end: 0.45rem; background: var(--ink); print-color-adjust: exact }
.dot { margin: 0; translate: -50% -50%; opacity: 0.75 }
.shape-0 { border-radius: 50% }
.shape-1 { clip-path: polygon(50% 0, 100% 50%, 50% 100%, 0 50%); scale: 1.2 }
.shape-2 { clip-path: polygon(50% 0, 100% 100%, 0 100%); scale: 1.1 }
.ink-0 { --ink: #2a7fc9 }
.ink-1 { --ink: #de6a14 }
.ink-2 { --ink: #b557b0 }
.ink-3 { --ink: #109c82 }
.ink-4 { --ink: #b08d00 }
.ink-5 { --ink: #dc4457 }
.ink-6 { --ink: #7d8591 }

/* On a phone, a row's name and figure go above its track. */
@media (max-width: 40rem) {
  .chart { grid-template-columns: 1fr auto }
  .chart li { padding-top: 0.4rem }
  .track { grid-row: 2 }
  .track, .axis { grid-column: 1 / -1; margin-inline: 1rem }
  .axis-unit, .axis:has(:nth-child(8)) span:nth-child(even) { display: none }
}
