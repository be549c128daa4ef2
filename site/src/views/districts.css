.map { position: relative; }
.map > svg { display: block; width: 100%; height: auto; }
.plot { fill: var(--fresh); stroke: var(--sheet); stroke-width: 5; stroke-linejoin: round; cursor: pointer; transition: fill 0.3s, opacity 0.3s; }
.plot.short { fill: var(--short); }
.plot.dimmed { opacity: 0.35; }
.plot:hover { opacity: 0.8; }
.river { fill: none; stroke: light-dark(#a9d2ee, #35597a); stroke-width: 11; stroke-linecap: round; stroke-linejoin: round; pointer-events: none; }

.place { position: absolute; display: grid; justify-items: center; gap: 0; width: max-content; padding: 0.25rem 0.6rem; translate: -50% -50%; border-radius: 0.5rem; background: var(--sheet); font-size: 0.84rem; line-height: 1.3; }
.place[aria-pressed="true"] { background: var(--foreground); color: var(--sheet); }
.place strong { display: flex; align-items: center; gap: 0.3rem; }

.legend { margin-top: 0.5rem; }
.legend .short { --swatch: var(--short); --size: 10px; }

.run { margin: -0.5rem 0 0.7rem; color: var(--muted-foreground); font-size: 0.86rem; }
.turnout { display: grid; gap: 0.65rem; margin: 0; padding: 0; list-style: none; }
.turnout li { display: grid; grid-template-columns: 1fr auto; gap: 0.15rem; font-size: 0.88rem; }
li.chosen { font-weight: 700; }
.count { color: var(--muted-foreground); }
.meter { grid-column: span 2; height: 9px; border-radius: 5px; background: var(--wash); }
.meter span { display: block; height: 100%; border-radius: inherit; background: var(--came); transition: width 0.3s; }

@container main (width < 36rem) {
  .place { padding: 0.1rem 0.3rem; font-size: 0.68rem; }
  .place :global(svg) { display: none; }
}
