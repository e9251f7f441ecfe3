.chart-dialog { width: min(50rem, 100vw - 1rem); max-width: none }
.buttons { float: right }
h2 { margin: 0; font: 700 2rem var(--font-heading); overflow-wrap: anywhere }
p { margin: 0.3rem 0 0.8rem }
.chart { font-variant-numeric: tabular-nums }

/* Each column is only as wide as its cells, so that they all fit on a sheet of paper. */
.chart :global(table) { width: 100%; min-width: 0 !important; table-layout: auto }

.bar-name { white-space: normal }
.total { margin: 0.8rem 0 0; font-weight: 700 }

@media screen and (width < 30rem) { .chart :global(tr > :nth-child(n + 6)) { display: none } }
@media print { .buttons { display: none } }
