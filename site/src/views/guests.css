.guest { flex: 1; min-width: 0; display: grid; grid-template-columns: 4.8rem minmax(0, 1fr) auto; align-items: center; }
.guest > :global(small) { grid-column: 2 / -1; padding: 0 0.5rem 0.25rem; }

input, textarea { min-height: 0; padding: 0.35rem 0.5rem; font: 1rem/1.25 var(--font-heading); box-shadow: none; }
input { font-style: italic; color: var(--gold); text-overflow: ellipsis; }
textarea { resize: none; color: var(--paper); background: #ffffff0a; }
input:not(:hover, :focus) { border-color: transparent; background: none; }
textarea:not(:hover, :focus) { border-color: #ffffff1c; }
