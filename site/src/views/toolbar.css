.toolbar { display: flex; flex-wrap: wrap; align-items: center; gap: 0.3rem; padding: 0.45rem 0.9rem }

#title {
  flex: 1 1 14rem;
  width: 0;
  border-color: transparent;
  background: none;
  box-shadow: none;
  font: 700 1.5rem var(--font-heading);
  padding-block: 0;
}

#title:hover, #title:focus { background: var(--paper) }

@media (width < 40rem) {
  .toolbar { justify-content: space-between; gap: 0; padding-inline: 0.5rem }
  #title { flex-basis: 85% }
}
