@import "stet/look";

@palette { color: #e9b949; gray: warm }

:root {
  --font-heading: "Iowan Old Style", Charter, Cambria, "Liberation Serif", "Times New Roman", serif;
  --felt: #181425;
  --paper: #f4e9d4;
  --gold: oklch(82% 0.15 88);
  /* The lightness and chroma of a word that has its thread's hue. */
  --ink: 84% 0.13;
}

:root, main { --background: light-dark(#fff, #110e14); }
