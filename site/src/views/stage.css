/* The lamps shrink if the rest needs their room, so that nothing is scrolled out of sight. */
.stage {
  --lamp-height: 40dvh;
  inset: 0;
  display: flex;
  flex-direction: column;
  justify-content: center;
  gap: 3dvh;
  width: 100vw;
  max-width: none;
  height: 100dvh;
  max-height: none;
  margin: 0;
  padding: 0 4vw;
  border: 0;
  border-radius: 0;
  background: var(--stage);
  color: var(--foreground);
  font-size: min(4.5vw, 5.5dvh);
}

.stage > :global(*) { margin: 0 }
.leave { position: absolute; top: 0.75rem; right: 0.75rem; font-size: 1.25rem }
.place { display: flex; flex-wrap: wrap; align-items: center; gap: 0.5em; font-size: 2em; line-height: 1.2 }
.mark { border-width: 0.05em }
.speed { margin-left: auto; color: var(--primary-text); font-weight: 700 }
.start { align-self: center }
