ol, ul { list-style: none; margin: 0; padding: 0; }
li { margin: 0; }
small { color: var(--muted-foreground); font-size: 0.75rem; }

.story > li { border-radius: 0.6rem; }
.story > li:hover { background: #ffffff08; }
.story > .open, .story > .open:hover { background: #221b2e; }

button, .changes li {
  display: grid;
  grid-template-columns: clamp(3.4rem, var(--longest-name) * 0.52rem, 5.4rem) minmax(0, 1fr) auto;
  align-items: baseline;
  gap: 0 0.6rem;
  overflow-wrap: anywhere;
}

button { width: 100%; padding: 0.45rem 0.75rem; border-radius: inherit; text-align: start; white-space: normal; }
.name { font: italic 1rem/1.25 var(--font-heading); color: var(--paper); }
.words { font: 1.05rem/1.25 var(--font-heading); }

.changes { margin-inline: 0.75rem; padding-block: 0.3rem 0.5rem; border-top: 1px dashed #ffffff24; }
.changes li { padding-block: 0.2rem; }
.changes .faithful { display: block; color: var(--muted-foreground); }
.what { font: 1rem/1.25 var(--font-heading); color: var(--paper); }
.working { grid-column: 2 / -1; display: flex; flex-wrap: wrap; gap: 0 0.75rem; }
.sounds { color: #b9a8dc; }
