ul { display: flex; flex-wrap: wrap; justify-content: center; gap: 0.1rem 0.8rem; margin: 0; padding: 0; list-style: none; }
li { display: flex; align-items: center; gap: 0.25rem; margin: 0; font-size: 0.75rem; color: var(--muted-foreground); }
svg { width: 2.3rem; }
