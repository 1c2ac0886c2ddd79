.stage {
  position: sticky;
  top: 0;
  height: 100dvh;
  padding-block: 0.6rem;
  display: grid;
  grid-template: minmax(0, 1fr) auto / minmax(0, 1fr);
  place-items: center;
  gap: 0.3rem;
}

.segmented { position: absolute; z-index: 1; top: 0.9rem; left: 0; }
svg { display: block; user-select: none; }

.round { position: relative; width: min(100%, 100dvh - 3rem); container-type: inline-size; }
.round svg { width: 100%; }
.round :global(.zoomable-frame) { background: none; border: none; }
.round :global(.plate) { position: absolute; inset: 36% 34.5% 36.5%; font-size: 2.8cqw; }

/* A finale with a leader or many names grows to fit, and is given a backing if it outgrows the dish. */
.round:not(.zoomed) :global(.plate:has(.lead, .crowded)) { inset-block: 50% auto; translate: 0 -50%; min-height: 27.5%; }
.round:not(.zoomed) :global(.plate:has(.crowded)) { inset-inline: 24%; padding: 1em 0.6em 0.5em; border: 1px solid #8a6742; border-radius: 1rem; background: #221a2c; }
.round :global(.plate:has(.lead, .crowded)) { height: auto; row-gap: 0.2em; }
.flat :global(.plate:has(.lead, .crowded)) { height: auto; min-height: 11.5rem; row-gap: 0.4em; padding-top: 0.5em; }
.zoomed :global(.plate:has(.lead, .crowded)) { top: auto; }

/* Zooming moves the middle of the table, so the plate floats at the bottom instead. */
.zoomed :global(.plate) { inset: 76% 24% 1%; padding: 0.5rem; border: 1px solid #8a6742; border-radius: 1rem; background: #221a2c; }

/* The candle fills the middle whenever the sentence is somewhere else. */
.round :global(.candle) { display: none; }
.zoomed :global(.candle) { display: inline; }

.flat { display: flex; flex-direction: column; gap: 1rem; width: 100%; max-height: 100%; padding-block: 3rem 1rem; }
.flat :global(.plate) { flex: none; height: 11.5rem; font-size: 1.4rem; }
#strip { overflow: auto; background: var(--felt); border: 0.5rem solid #4a2c1b; border-radius: 1.2rem; }
#strip svg { max-width: none; margin-inline: auto; }

@media (width < 62rem) or (height < 38rem) {
  .stage { position: relative; align-self: start; height: auto; margin-bottom: 0.75rem; }
  .segmented { top: 0; }
  .round { width: min(100%, 44rem); margin-top: 1.5rem; }
}

/* On a phone, the sentence is too long for the middle of the table, and goes below. */
@media (width < 36rem) {
  .round :global(.candle) { display: inline; }
  .round :global(.plate) { position: static; height: 10.5rem; margin-block: 0.75rem; font-size: 1.25rem; }
  .round:not(.zoomed) :global(.plate:has(.lead, .crowded)) { translate: none; min-height: 10.5rem; padding-top: 0.5em; }
  .round:not(.zoomed) :global(.plate:has(.crowded)) { padding: 0.5em 0 0; border: none; background: none; }

  /* The corners are too small for buttons, which would hide a place card, so those go above. */
  .round :global(.zoomable-buttons) { inset: -2.1rem 0 auto auto; }
}
