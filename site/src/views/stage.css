.stage { position: sticky; top: 0; height: 100dvh; display: grid; place-items: center; min-width: 0; }
.round { position: relative; width: min(100%, 100dvh - 1.5rem); container-type: inline-size; }
.round svg { display: block; width: 100%; user-select: none; }
.round :global(.plate) { position: absolute; inset: 36% 34.5% 35.5%; font-size: 2.9cqw; }

.grain { fill: none; stroke: #1d100a; stroke-opacity: 0.35; }
.felt { fill: var(--felt); stroke: #8a6742; stroke-width: 1.5; }
.dish { stroke: #8a6742; }
.stitches { fill: none; stroke: #8a6742; stroke-opacity: 0.6; stroke-dasharray: 5 6; }

@media (width < 60rem) {
  .stage { position: relative; height: auto; }
}

/* On a small table, the sentence is too long for the middle, and goes below. */
@container (width < 34rem) {
  .round :global(.plate) { position: static; height: 11rem; margin-top: 0.5rem; font-size: 1.5rem; }
}
