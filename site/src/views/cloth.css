text {
  font-family: var(--font-heading);
  text-anchor: middle;
  dominant-baseline: central;
  text-rendering: geometricPrecision;
}

.bead rect { fill: oklch(24% 0.035 var(--hue)); stroke: oklch(79% 0.155 var(--hue) / 0.55); }
.bead text { fill: oklch(92% 0.07 var(--hue)); }

.veil { fill: none; stroke: var(--felt); stroke-opacity: 0.94; }
.bead:focus-visible rect { stroke: var(--paper); stroke-width: 3; }
.bead { cursor: pointer; outline: none; transition: opacity 0.25s; }
.dimmed { opacity: 0.2; }
.unreached .bead { opacity: 0; visibility: hidden; }

.place-card rect { fill: #2a1c17; stroke: #a8805a; }
.place-card text { fill: var(--paper); font-style: italic; }
.place-card { cursor: pointer; outline: none; }
.place-card:is(:hover, :focus-visible) rect { stroke: var(--gold); stroke-width: 3; }
.place-card[aria-current="true"] rect { fill: var(--paper); }
.place-card[aria-current="true"] text { fill: #2a1c17; }
