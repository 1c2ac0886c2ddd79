@import "stet/look";

@palette { color: #e9b949; gray: warm }

:root {
  --font-heading: "Iowan Old Style", Charter, Cambria, "Liberation Serif", "Times New Roman", serif;
  --felt: #181425;
  --paper: #f4e9d4;
  --gold: oklch(82% 0.15 88);
}

:root, body, main { background: #110e14; }
