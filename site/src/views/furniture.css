.grain { fill: none; stroke: #1d100a; stroke-opacity: 0.35; }
.felt { fill: var(--felt); stroke: #8a6742; stroke-width: 1.5; }
.dish { stroke: #8a6742; }
.stitches { fill: none; stroke: #8a6742; stroke-opacity: 0.6; stroke-dasharray: 5 6; }
