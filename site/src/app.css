main {
  display: grid;
  grid-template: "stage header" auto "stage panels" 1fr / minmax(0, 1fr) clamp(22rem, 34vw, 28rem);
  gap: 0 2rem;
  max-width: 110rem;
  margin-inline: auto;
  padding-inline: 1.25rem 1.75rem;
}

main > :global(.stage) { grid-area: stage; }
main > :global(.panels) { grid-area: panels; align-self: start; --gap: 0.75rem; padding-bottom: 1rem; }

header { grid-area: header; display: grid; gap: 0.6rem; padding-block: 1.4rem 1rem; }
header > * { margin: 0; }
h1 { font-size: 2.3rem; font-weight: 400; line-height: 1.1; color: var(--paper); }
h1 em { color: var(--gold); }
header p { color: var(--muted-foreground); }

@media (width < 62rem) {
  main { grid-template: "header" "stage" "panels" / minmax(0, 1fr); padding-inline: 0.75rem; }
  h1 { font-size: 1.9rem; }
}
