p { margin: 0; }
.survivors { font: 1.25rem var(--font-heading); color: var(--gold); }
.listener { display: flex; align-items: center; gap: 0.4rem; font: italic 1.05rem var(--font-heading); overflow-wrap: anywhere; }
.crowned { color: var(--gold); }
