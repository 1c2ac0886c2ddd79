ul { display: flex; flex-wrap: wrap; justify-content: center; gap: 0.1rem 1.1rem; margin: 0; padding: 0; list-style: none; }
li { display: flex; align-items: center; gap: 0.35rem; margin: 0; font-size: 0.8rem; color: var(--muted-foreground); }
svg { width: 2.9rem; }
