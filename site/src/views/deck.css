.deck {
  display: flex;
  align-items: center;
  gap: 0.75rem 1.75rem;
  min-height: 7rem;
  padding: 0.6rem 1.25rem;
  background: var(--stage);
  color: var(--foreground);
}

.transport { display: flex; flex: 1 1 24rem; align-items: center; gap: 0.5rem; min-width: 0 }
.beat { display: grid; grid-template-columns: minmax(0, 1fr); flex: 1; gap: 0.35rem; min-width: 0; margin-left: 0.75rem }
.play { display: grid; place-content: center; flex: none; width: 4rem; height: 4rem; padding: 0; border-radius: 50% }
.play :global(svg) { width: 1.6rem; height: 1.6rem; margin: 0; fill: currentColor }

@media (width < 64rem) {
  .deck { flex-wrap: wrap; gap: 0.4rem 1rem; min-height: 0; padding: 0.5rem 0.6rem }
  .beat { --lamp-height: 2.2rem; margin-left: 0.25rem; font-size: 0.8rem }
  .transport { flex-basis: 20rem; gap: 0.15rem }
  .play { width: 3.2rem; height: 3.2rem }
}

@media (width < 56rem), (height < 36rem) {
  .deck { padding-bottom: 5.5rem }

  .transport {
    position: fixed;
    inset: auto 0 0;
    z-index: 1;
    padding: 0.5rem 0.3rem;
    background: var(--stage);
  }
}
