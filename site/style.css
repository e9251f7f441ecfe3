@import "stet/look";

@palette { color: #c2571a; gray: warm }

:root {
  --font-heading: "Iowan Old Style", "Palatino Linotype", Palatino, "Liberation Serif", serif;
  --spacing: 3.5px;
  --desk: light-dark(#efe9dd, #141210);
  --paper: light-dark(#fffdf7, #211e1b);
  --stage: #0f0d0b;
  --playhead: light-dark(#d6330f, #ff6a45);
  --wrong: light-dark(#c01c32, #ff8590);
  --staff-line: light-dark(#cfc7b8, #4a443d);
}

[data-pass="1"] { --pass: #4cb3a8 }
[data-pass="2"] { --pass: #f0ac3c }
[data-pass="3"] { --pass: #a98be8 }
[data-pass="4"] { --pass: #6fabee }
[data-pass="5"] { --pass: #a5c454 }

html, body { background: var(--desk) }
.toasts { --toasts-inset: auto 1rem 8rem auto }

/* A long question's buttons stay in sight, so that it isn't scrolled down to them as it opens. */
.confirm-buttons { position: sticky; bottom: 0; background: var(--popover); box-shadow: 0 1.5rem var(--popover) }

.app { display: grid; grid-template: auto minmax(0, 1fr) auto / minmax(0, 1fr); height: 100dvh }

.app > main {
  display: grid;
  grid-template: minmax(0, 1fr) auto / minmax(0, 1fr) 23rem;
  gap: 0.6rem;
  padding: 0 0.75rem 0.75rem;
}

.panel {
  display: flex;
  flex-direction: column;
  min-width: 0;
  border-radius: 0.7rem;
  background: var(--paper);
  box-shadow: 0 1px 3px rgb(60 40 10 / 0.14);
  outline: none;
}

.panel > header { display: flex; flex-wrap: wrap; align-items: baseline; gap: 0 0.75rem; padding: 0.6rem 1rem 0.3rem }
.panel > header > * { margin: 0 }
.panel > header h2 { font: 700 1.2rem var(--font-heading) }
.panel > header p { color: var(--muted-foreground); font-size: 0.82rem }
.panel > header .hint { margin-left: auto }

/* A rehearsal mark is in a box wherever it appears. */
.mark { padding: 0 0.25em; border: 1.5px solid; font: 700 1.1em / 1.15 var(--font-heading); white-space: nowrap }

.playhead { position: absolute; inset-block: -0.3rem; width: 2px; background: var(--playhead); box-shadow: 0 0 0 1px var(--paper); pointer-events: none; will-change: transform }

/* On a small screen the whole page scrolls, apart from Play and the beat. */
@media (width < 56rem), (height < 36rem) {
  html { scroll-padding-bottom: 5rem }
  .app { height: auto }
  .app > main { display: flex; flex-direction: column; padding-inline: 0.4rem }
  .panel { flex: none }
  .written { max-height: max(38dvh, 14rem) }
  .inspector { order: 1 }
  .panel > header .hint { display: none }
}

/* Printing the page prints its chart. */
@media screen { .on-paper { display: none } }

@media print {
  html, body { background: none }
  .app, .app > main { display: block; height: auto }
  .app :is(.toolbar, .written, .inspector, .played, .deck, dialog:not(.chart-dialog)) { display: none !important }
}
