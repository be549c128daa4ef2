@import "stet/look";

@palette { color: #b3262c; gray: warm }

:root {
  --font-heading: "Iowan Old Style", "Palatino Linotype", Palatino, Georgia, "Liberation Serif", serif;
  --font-size: 15px;

  --paper: light-dark(#f7f0e2, #1b1618);
  --sheet: light-dark(#fffcf5, #262022);
  --wash: light-dark(#efe5d1, #332b2c);
  --faint: light-dark(#d6c7aa, #554a4c);
  --rule: light-dark(#e3d6bd, #41373a);
  --ahead: light-dark(#f3f3f6, #23242f);
  --now: light-dark(#fbecc0, #453a22);
  --gold: light-dark(#c98f1b, #e6b54e);

  /* These mean the same in every drawing. */
  --fresh: light-dark(#12897e, #3cc2b0);
  --came: light-dark(#d23c2e, #ff7a63);
  --seen: light-dark(#b5a07c, #8a7a70);
  --booked: light-dark(#8c1820, #ffb9a8);
  --declined: light-dark(#5a6078, #9aa1bd);
  --short: light-dark(#f5a04a, #b85a14);
  --rivalry: light-dark(#e5a02b, #a86f14);
  --fresh-text: light-dark(#0a6b62, #5fd6c6);
}

body { background: var(--paper); }
h1, h2, h3 { margin: 0; font-family: var(--font-heading); letter-spacing: 0; }

.emblem { flex: none; width: var(--emblem-size, 2.1rem); }

.house { display: grid; grid-template-columns: 21.5rem minmax(0, 1fr); gap: 1.5rem; align-items: start; max-width: 96rem; margin: 0 auto; padding: 0 1.5rem 2rem 1rem; }

.house > main { container: main / inline-size; display: grid; grid-template-columns: minmax(0, 1fr); }
[role="tablist"] { border-color: var(--rule); }
[role="tabpanel"] { display: grid; grid-template-columns: minmax(0, 1fr); gap: 1rem; padding-top: 0.7rem; }

/* The toolbar sticks to the top, in one row or two, and mustn't hide what has the focus. */
[role="tab"], [role="tabpanel"], [role="tabpanel"] *, #undo, #undo * { scroll-margin-top: 7rem; }

.footnote { max-width: 52rem; margin: 1rem 0.3rem 0; color: var(--muted-foreground); font-size: 0.82rem; }

/* Two sheets side by side, where there's room. */
.pair { display: grid; grid-template-columns: minmax(0, 1fr); gap: 1rem; }

@container main (width >= 52rem) {
  .pair { grid-template-columns: minmax(0, 1.9fr) minmax(0, 1fr); }
}

/* A sheet is one panel of the dashboard. */
.sheet { min-width: 0; padding: 1rem 1.1rem 1.1rem; border: 1px solid var(--rule); border-radius: 0.8rem; background: var(--sheet); }
.sheet > header { display: flex; flex-wrap: wrap; align-items: end; justify-content: space-between; gap: 0.5rem 1.5rem; margin-bottom: 0.7rem; }
.sheet hgroup { flex: 1 1 20rem; }
.sheet h2 { font-size: 1.25rem; }
.sheet hgroup p { max-width: 44rem; margin: 0.1rem 0 0; color: var(--muted-foreground); font-size: 0.86rem; }

.legend { display: flex; flex-wrap: wrap; gap: 0.2rem 1rem; margin: 0; padding: 0; color: var(--muted-foreground); font-size: 0.8rem; list-style: none; }
.legend li { display: flex; align-items: center; gap: 0.35rem; }
.legend li::before { content: ""; width: var(--size, 11px); aspect-ratio: 1; border-radius: 50%; background: var(--swatch); }
.legend .fresh { --swatch: var(--fresh); --size: 10px; }
.legend .came { --swatch: var(--came); --size: 12px; }
.legend .seen { --swatch: var(--seen); --size: 8px; }
.legend .followed::before { border: 1.5px solid var(--foreground); }
.legend .wrong-age { --swatch: var(--faint); --size: 4px; }

/* A row with a label and then a column for each season. */
.by-season { display: grid; grid-template-columns: 3.7rem repeat(20, minmax(0, 1fr)); }
.by-season > button { border-radius: 0; }
.by-season .axis { position: sticky; left: 0; z-index: 3; padding-right: 0.5rem; background: var(--sheet); color: var(--muted-foreground); font-size: 0.72rem; white-space: nowrap; }
.by-season .ahead { background: var(--ahead); }
.by-season .now { background: var(--now); }

@media (width < 70rem) {
  .house { grid-template-columns: minmax(0, 1fr); gap: 0; padding-inline: 0.75rem; }
}

/* The five tabs take whatever gaps a phone has room for. */
@media (width < 26rem) {
  [role="tablist"] { justify-content: space-between; gap: 0.3rem; }
}
