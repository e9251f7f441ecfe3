.deck {
  display: flex;
  align-items: center;
  gap: 0.75rem 1.75rem;
  min-height: 7rem;
  padding: 0.6rem 1.25rem;
  background: var(--stage);
  color: var(--foreground);
}

.transport { display: flex; flex: 1 1 24rem; align-items: center; gap: 0.5rem; min-width: 0 }
.beat { display: grid; grid-template-columns: minmax(0, 1fr); flex: 1; gap: 0.35rem; min-width: 0; margin-left: 0.75rem }
.play { flex: none; width: 4rem; height: 4rem; padding: 0; border-radius: 50% }
.play :global(svg) { width: 1.6rem; height: 1.6rem; fill: currentColor }
