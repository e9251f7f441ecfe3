.loop-controls { flex: 1 1 28rem; min-width: 0 }
.summary { display: flex; align-items: center; gap: 0.4rem; font-size: 0.88rem }
.summary p { margin: 0 }
.speed { font-weight: 600; white-space: nowrap }
.summary b { color: var(--primary-text) }

.invitation {
  display: flex;
  align-items: center;
  justify-content: center;
  gap: 0.6rem;
  padding: 1.4rem 1rem;
  border: 1px dashed var(--input);
  border-radius: 0.6rem;
  color: var(--muted-foreground);
}

.ramp { display: flex; flex-wrap: wrap; align-items: end; gap: 0.4rem }
.ramp label { width: 4.3rem; gap: 0.1rem; color: var(--muted-foreground); font-size: 0.75rem }
.ramp :global(input) { width: 100%; min-width: 0; padding-right: 0.2rem }

.ladder { display: flex; flex: 1 1 10rem; align-items: end; min-width: 0; height: 3.2rem }

.ladder button {
  display: grid;
  flex: 1 1 0;
  place-content: end center;
  min-width: 0;
  min-height: 0;
  padding: 0;
  border-radius: 0.25rem 0.25rem 0 0;
  background: rgb(255 255 255 / 0.12);
  box-shadow: inset 2px 0 var(--stage);
  font-size: 0.72rem;
}

.ladder button:hover { background: rgb(255 255 255 / 0.25) }
.ladder button[aria-pressed="true"] { background: #ff8a3d; color: #1b1713; font-weight: 700 }

.count-in { display: grid; flex: none; gap: 0.3rem; width: 10rem; font-size: 0.85rem }
.volume { display: flex; align-items: center; gap: 0.4rem }
.volume input { flex: 1; width: 0; min-height: 0; height: 1.2rem }

@media (width < 64rem) {
  .loop-controls { flex-basis: 22rem }
  .invitation { padding: 0.3rem; font-size: 0.75rem }
  .summary { font-size: 0.78rem }
  .ramp label { width: 3.9rem }
  .ladder { flex-basis: 8rem }
  .count-in { display: flex; align-items: center; gap: 0.6rem; width: 100%; white-space: nowrap }
  .count-in select { width: auto }
  .volume { flex: 1; max-width: 12rem }
}
