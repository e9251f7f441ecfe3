.toolbar { display: flex; align-items: center; gap: 0.3rem; padding: 0.45rem 0.9rem }

#title {
  flex: 1 1 14rem;
  width: 0;
  border-color: transparent;
  background: none;
  box-shadow: none;
  font: 700 1.5rem var(--font-heading);
  padding-block: 0;
  text-overflow: ellipsis;
}

#title:hover, #title:focus { background: var(--paper) }

@media (width < 40rem) {
  .toolbar { gap: 0; padding-inline: 0.4rem }
  img { display: none }
  #title { padding-inline: 0.4rem; font-size: 1.2rem }

  /* The buttons keep their words for screen readers, and show only their icons. */
  .toolbar > :global(button) { gap: 0; width: 2.3rem; min-width: 0; padding: 0; font-size: 0 }
  .toolbar > :global(button svg) { width: 1.15rem; height: 1.15rem; margin: 0 }
}
