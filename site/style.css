@import "stet/look";

@palette { color: #b3262c; gray: warm }

:root {
  --font-heading: "Iowan Old Style", "Palatino Linotype", Palatino, Georgia, "Liberation Serif", serif;
  --font-size: 15px;

  --paper: light-dark(#f7f0e2, #1b1618);
  --sheet: light-dark(#fffcf5, #262022);
  --wash: light-dark(#efe5d1, #332b2c);
  --rule: light-dark(#e3d6bd, #41373a);
  --gold: light-dark(#c98f1b, #e6b54e);

  /* These mean the same in every drawing. */
  --fresh: light-dark(#12897e, #3cc2b0);
  --came: light-dark(#d23c2e, #ff7a63);
  --seen: light-dark(#cdbb9b, #6d5f58);
  --fresh-text: light-dark(#0a6b62, #5fd6c6);
}

body { background: var(--paper); }
h1, h2, h3 { margin: 0; font-family: var(--font-heading); letter-spacing: 0; }

.emblem { flex: none; width: var(--emblem-size, 2.1rem); }

.house { display: grid; grid-template-columns: 21.5rem minmax(0, 1fr); gap: 1.5rem; align-items: start; max-width: 96rem; margin: 0 auto; padding: 0 1.5rem 2rem 1rem; }

@media (width < 62rem) {
  .house { grid-template-columns: minmax(0, 1fr); gap: 0; padding-inline: 0.75rem; }
}
