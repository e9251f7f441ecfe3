.inspector > header { align-items: center; gap: 0; padding: 0.4rem 0.6rem 0.2rem 1rem }
.inspector > header h2 { flex: 1 }
.fields { display: grid; gap: 0.5rem; padding: 0.3rem 0.8rem 0.6rem 1rem; overflow-y: auto }
@media (width >= 56rem) { .fields { gap: 0.3rem } }
.pair { display: grid; grid-template-columns: 1fr 1fr; gap: 0.7rem }

.field { display: grid; grid-template-columns: 4.2rem minmax(0, 1fr); font-size: 0.82rem }
.pair > .field:last-child { grid-template-columns: 3.3rem minmax(0, 1fr) }
.field > span { color: var(--muted-foreground); line-height: 1.8rem }
.field > div { display: flex; flex-wrap: wrap; align-items: center; gap: 0.25rem }

.field :global(:is(button, select, input:not([type="checkbox"]))) {
  flex-grow: 1;
  gap: 0.25rem;
  min-width: 0;
  font-size: inherit;
}

.field :global(button) { padding-inline: 0.35rem }
.field :global(:is(select, input:not([type="checkbox"]))) { width: 3.6rem }
.field :global(select) { flex-basis: 8.4rem }
.field :global([aria-pressed="true"]) { border-color: transparent; background: var(--foreground); color: var(--paper) }
.field :global(:is(small, label)) { flex-basis: 100%; font-size: inherit }
.visit :global(svg) { color: var(--pass) }
