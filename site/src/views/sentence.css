.dyed { color: oklch(var(--ink) var(--hue)); transition: opacity 0.25s; }
.dimmed { opacity: 0.3; }
