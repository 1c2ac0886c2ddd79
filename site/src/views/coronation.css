.coronation { grid-row: 1 / 3; display: grid; justify-items: center; gap: 0.1em; min-width: 0; }
svg { width: 2.7em; margin-top: -0.8em; overflow: visible; pointer-events: none; }

p { margin: 0; font: italic 0.66em/1.25 var(--font-heading); color: #cdbba4; overflow-wrap: anywhere; }
.title { font-size: calc(1em * var(--title-scale)); font-style: normal; line-height: 1.1; color: var(--gold); }
.deed { margin-top: 0.3em; max-height: 2.5em; overflow: hidden; font-style: normal; color: var(--paper); }
.lead { margin-top: 0.3em; padding-top: 0.3em; border-top: 1px dashed #8a6742; font-style: normal; color: var(--gold); }
.crowded .lead { font-size: 0.58em; }

.crown { fill: var(--gold); }
.snippet { fill: none; stroke: oklch(79% 0.155 var(--hue)); stroke-width: 2; stroke-linecap: round; opacity: 0; }

@media (prefers-reduced-motion: no-preference) {
  .crown { animation: drop 0.8s cubic-bezier(0.3, 1.6, 0.5, 1); }
  .snippet { animation: burst 1.8s 0.25s cubic-bezier(0.1, 0.7, 0.3, 1); }
}

@keyframes drop {
  from { transform: translateY(-60px) rotate(-20deg); opacity: 0; }
}

@keyframes burst {
  from, 60% { opacity: 1; }
  to { transform: translateX(calc(var(--reach) * 1px)) rotate(200deg); }
}
