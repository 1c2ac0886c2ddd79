.stage {
  position: sticky;
  top: 0;
  height: 100dvh;
  padding-block: 0.6rem;
  display: grid;
  grid-template: minmax(0, 1fr) auto / minmax(0, 1fr);
  place-items: center;
  gap: 0.3rem;
}

.segmented { position: absolute; z-index: 1; top: 0.9rem; left: 0; }
svg { display: block; user-select: none; }

.round { position: relative; width: min(100%, 100dvh - 3rem); container-type: inline-size; }
.round svg { width: 100%; }
.round :global(.zoomable-frame) { background: none; border: none; }

/* The candle fills the middle whenever the sentence is somewhere else. */
.round :global(.candle) { display: none; }
.zoomed :global(.candle) { display: inline; }

.flat { display: flex; flex-direction: column; gap: 1rem; width: 100%; max-height: 100%; padding-block: 3rem 1rem; }
#strip { overflow: auto; background: var(--felt); border: 0.5rem solid #4a2c1b; border-radius: 1.2rem; }
#strip svg { max-width: none; margin-inline: auto; }

@media (width < 62rem) or (height < 38rem) {
  .stage { position: relative; align-self: start; height: auto; margin-bottom: 0.75rem; }
  .segmented { top: 0; }
  .round { width: min(100%, 44rem); margin-top: 1.5rem; }
}

@media (width < 36rem) {
  .round :global(.candle) { display: inline; }

  /* The corners are too small for buttons, which would hide a place card, so those go above. */
  .round :global(.zoomable-buttons) { inset: -2.1rem 0 auto auto; }
}

/*
 * The plate has four places, which follow. In each, it grows to fit a finale that's `tall`, which
 * is one that has a lead or is crowded. It has a backing in just two cases: while the table is
 * zoomed, and when a `crowded` finale would spill out of the dish.
 */

.round :global(.plate) { position: absolute; font-size: 2.8cqw; --rim: 1px solid #8a6742; --backing: #221a2c; }
.round :global(.plate:has(.tall)) { height: auto; row-gap: 0.2em; }

/* 1. In the dish, in the middle of the table. */
@media (width >= 36rem) {
  .round:not(.zoomed) :global(.plate) { inset: 36% 34.5% 36.5%; }
  .round:not(.zoomed) :global(.plate:has(.tall)) { inset-block: 50% auto; translate: 0 -50%; min-height: 27.5%; }
  .round:not(.zoomed) :global(.plate:has(.crowded)) { inset-inline: 24%; padding: 1em 0.6em 0.5em; border: var(--rim); border-radius: 1rem; background: var(--backing); }
}

/* 2. Floating at the bottom, since zooming moves the middle of the table. */
.zoomed :global(.plate) { inset: 76% 24% 1%; padding: 0.5rem; border: var(--rim); border-radius: 1rem; background: var(--backing); }
.zoomed :global(.plate:has(.tall)) { top: auto; }

/* 3. Below the table, zoomed or not, since a phone's dish is too small for a sentence. */
@media (width < 36rem) {
  .round :global(.plate) { position: static; height: 10.5rem; margin-block: 0.75rem; font-size: 1.25rem; }
  .round:not(.zoomed) :global(.plate:has(.tall)) { min-height: 10.5rem; padding-top: 0.5em; }
}

/* 4. Below the unrolled strip. */
.flat :global(.plate) { flex: none; height: 11.5rem; font-size: 1.4rem; }
.flat :global(.plate:has(.tall)) { height: auto; min-height: 11.5rem; row-gap: 0.4em; padding-top: 0.5em; }
