.help { width: min(54rem, 100vw - 1rem); max-width: none }
h2 { font: 700 1.25rem var(--font-heading); outline: none }
ul + h2 { margin-top: 1rem }
ul { display: grid; gap: 0.5rem; padding-left: 1.1rem }
p { margin-top: 0.75rem; color: var(--muted-foreground) }
