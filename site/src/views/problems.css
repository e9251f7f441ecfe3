section.refused {
  grid-column: 1 / -1;
  flex-direction: row;
  align-items: center;
  justify-content: center;
  gap: 1.5rem;
  min-height: 12.2rem;
  padding: 1rem;
  background: color-mix(in srgb, var(--wrong) 7%, var(--paper));
}

.refused > :global(svg) { flex: none; width: 3.5rem; height: 3.5rem; color: var(--wrong) }
.refused > div { display: grid; gap: 0.5rem }
h2 { margin: 0; color: var(--wrong); font: 700 1.35rem var(--font-heading) }
p { margin: 0 }
.circuit { max-height: 3rem; overflow-y: auto; font-weight: 600 }

.doubts { display: grid; grid-auto-rows: max-content; flex: none; max-height: 4.5rem; overflow-y: auto; border-radius: 0 0 0.7rem 0.7rem }

.doubts button {
  display: flex;
  align-items: center;
  justify-content: start;
  gap: 0.5rem;
  padding: 0.3rem 1rem;
  border-radius: 0;
  background: color-mix(in srgb, #f0ac3c 22%, var(--paper));
  font-size: 0.85rem;
}
