.thread { fill: none; stroke-linecap: round; transition: opacity 0.25s; }
.dimmed { opacity: 0.16; }

stop { stop-color: oklch(79% 0.155 var(--hue)); }
.under { stroke-opacity: 0.55; }
.fibers { stroke: oklch(79% 0.155 var(--hue) / 0.8); stroke-width: 0.8; vector-effect: non-scaling-stroke; }
.spark { fill: oklch(93% 0.13 var(--hue)); }
