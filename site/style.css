@import "stet/look";

@palette { color: #24523f; gray: warm }

:root {
  --radius: 8px;
  --font-heading: "Iowan Old Style", "Palatino Linotype", Palatino, Georgia, "Liberation Serif", serif;
  --paper: light-dark(#f6f0e2, #1b1a17);
  --sheet: light-dark(#fffdf8, #262420);
  --rule: light-dark(#e0d6bf, #403c34);
  --secondary: light-dark(#eee7d6, #312e28);
  --first: light-dark(#2b5c8a, #82b4e4);
  --second: light-dark(#a9481f, #f09a6e);
  --both: light-dark(#24523f, #9ad0b4);
  --gold: light-dark(#b57d00, #f0c14e);
  --against: light-dark(#a82323, #ff9a94);
}

body { background: var(--paper) }
h1, h2, h3 { font-family: var(--font-heading); font-weight: 600; letter-spacing: -0.01em }

/* One member's research is the warp, and the other's is the weft. Together they make a tartan. */
[data-credit] {
  --warp: repeating-linear-gradient(90deg, var(--first) 0 3px, transparent 3px 6px);
  --weft: repeating-linear-gradient(color-mix(in srgb, var(--second) 75%, transparent) 0 3px, transparent 3px 6px);
}

[data-credit="first"] { --thread: var(--first); --cloth: var(--warp) }
[data-credit="second"] { --thread: var(--second); --cloth: var(--weft) }
[data-credit="both"] { --thread: var(--both); --cloth: var(--weft), var(--warp) }

.eyebrow {
  margin: 0;
  color: var(--muted-foreground);
  font: 600 0.72rem/1.4 var(--font-sans);
  letter-spacing: 0.07em;
  text-transform: uppercase;
}

/* One page of the side panel. */
.leaf { display: grid; grid-template-columns: minmax(0, 1fr); gap: 1rem; align-content: start; padding: 1rem 1.25rem; overflow-wrap: anywhere }
.leaf :is(h2, h3, p, ul) { margin: 0 }
.leaf h2 { font-size: 1.5rem; line-height: 1.15 }
.leaf section { display: grid; grid-template-columns: minmax(0, 1fr); gap: 0.4rem }
