p, h2, dl, dt, dd, li { margin: 0; }

/* Five columns have to fit a phone. */
.evening :global(:is(th, td)) { padding-inline: 0.25rem; }
.evening :global(th) { font-size: 0.75rem; }
.evening :global(:is(th, td):first-child) { width: 100%; }
.evening :global(th:is(:not([aria-sort]), [aria-sort="none"]) svg) { display: none; }
.entrant { display: flex; align-items: center; gap: 0.3rem; font: italic 1.05rem/1.2 var(--font-heading); white-space: normal; overflow-wrap: anywhere; }
.leader { color: var(--gold); }

.recaps { list-style: none; margin: 0; padding: 0; }
li { display: grid; grid-template-columns: auto minmax(0, 1fr); align-items: baseline; gap: 0.2rem 1rem; padding-block: 0.6rem; border-top: 1px dashed #ffffff24; overflow-wrap: anywhere; }
h2 { font: 1.15rem var(--font-heading); color: var(--paper); }
.winners { font: italic 1rem/1.25 var(--font-heading); text-align: end; }
.winners:not(.muted) { color: var(--gold); }
dl { grid-column: 1 / -1; display: grid; grid-template-columns: 2rem minmax(0, 1fr); align-items: baseline; gap: 0.1rem 0.5rem; }
dt { font-size: 0.75rem; font-weight: 400; color: var(--muted-foreground); }
dd { font: 1.05rem/1.25 var(--font-heading); color: var(--paper); }
