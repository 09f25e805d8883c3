@import "stet/look";

@palette { color: #2f6b3f; gray: warm }

:root {
  --font-size: 15px;
  --font-heading: "Iowan Old Style", Charter, "Palatino Linotype", Georgia, serif;
  --font-code: ui-monospace, "SF Mono", Menlo, Consolas, "DejaVu Sans Mono", monospace;
}

h1 { font-size: 2rem; line-height: 1.15; overflow-wrap: anywhere }
h2 { font-family: var(--font-heading); font-size: 1.4rem }
h2 .badge { font-family: var(--font-sans) }
.brand { margin-inline: 0 auto; font-family: var(--font-heading); font-size: 1.15rem }
main > form.card { max-width: 40rem }
.stats { margin-top: 1rem }
.columns { --column-width: 19rem }
progress { width: 100% }
.method { max-width: 44rem; white-space: pre-wrap; overflow-wrap: anywhere }

/* A specimen's code, drawn as its manila tag. */
.code {
  display: inline-block;
  padding: 0.1em 0.55em 0.1em 1.25em;
  background: radial-gradient(circle at 0.62em 50%, var(--background) 0.11em, transparent 0.125em), #f3e2b3;
  clip-path: polygon(0.55em 0, 100% 0, 100% 100%, 0.55em 100%, 0 70%, 0 30%);
  color: #33290f;
  font-family: var(--font-code);
  font-weight: 700;
  letter-spacing: 0.08em;
}
.old-code { color: var(--muted-foreground); font-family: var(--font-code); letter-spacing: 0.08em }

@media print {
  .screen-only { display: none }
}

/* A card that has the screen to itself. */
.notice { width: 100%; max-width: 34rem; margin-inline: auto; padding: 2.5rem 1.5rem; align-items: center; justify-items: center; text-align: center }
.notice > * { align-self: center; justify-self: center }
.emblem { width: 2.5rem; height: 2.5rem; color: var(--primary-text) }

.sign-in { width: 100%; max-width: 24rem; margin-inline: auto }
.signed-out { visibility: hidden }
.sign-in-again { width: 26rem; border: 0; background: none; box-shadow: none }
.sign-in-again[open] { display: grid; gap: 1rem }
.sign-in-again > .row { order: -1 }
.sign-in-again::backdrop { background: var(--background) }
fieldset[name=code] { display: contents }
