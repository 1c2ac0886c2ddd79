.prices { --gap: 1.1rem; }
p { margin: 0; color: var(--muted-foreground); }
label { display: grid; grid-template-columns: 6.5rem minmax(0, 1fr) 1.5rem; align-items: center; gap: 0.1rem 0.5rem; }
label > * { grid-column: auto; }
label span, label b { font: 1.15rem var(--font-heading); color: var(--paper); }
label b { color: var(--gold); text-align: end; }
label small { grid-column: 1 / -1; }
