/* The stage sets the plate's place and its font size, and drawing/fitting.stet sets the scales. */
.plate {
  display: grid;
  grid-template-rows: auto minmax(0, 1fr) auto;
  grid-template-columns: minmax(0, 1fr);
  place-items: center;
  text-align: center;
}

p { margin: 0; }

.speaker {
  font: italic calc(0.72em * var(--name-scale)) var(--font-heading);
  color: #cdbba4;
  overflow-wrap: anywhere;
}

.sentence {
  grid-row: 2;
  font: calc(1em * var(--scale)) / 1.18 var(--font-heading);
  color: var(--paper);
  overflow-wrap: anywhere;
}

/* --part runs from 0 to 1 between two seats. */
[data-motion] {
  font-size: calc(1em * var(--presence, 1));
  opacity: var(--presence, 1);
  color: color-mix(in oklab, oklch(var(--ink) var(--start-hue)), oklch(var(--ink) var(--end-hue)) calc(var(--part) * 100%));
}
[data-motion="leaves"] { --presence: calc(1 - var(--part)); }
[data-motion="arrives"] { --presence: var(--part); }

.controls { display: flex; gap: 0.2rem; font-size: 0.95rem; }
.controls button { border-radius: 2rem; }
.controls .primary { min-width: 6.4rem; }
