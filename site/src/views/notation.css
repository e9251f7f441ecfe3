svg { display: inline-block; flex: none; fill: currentColor; overflow: visible }
path { fill: none; stroke: currentColor; stroke-linecap: round }
ellipse { stroke: currentColor }
.hollow { fill: none }
.sign { width: 1.1rem; height: 1.1rem; stroke-width: 1.2 }
.note { width: 0.77em; height: 1.1em; stroke-width: 1.3 }
.marking { display: inline-flex; align-items: baseline; gap: 0.2em; white-space: nowrap }

.signature {
  display: inline-grid;
  justify-items: center;
  font: 700 calc(var(--space) + 0.5rem) / 0.85 var(--font-heading);
  padding-left: 3px;
  letter-spacing: -0.05em;
}

.sum { font-size: 0.9rem }
