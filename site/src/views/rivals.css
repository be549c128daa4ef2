ol { display: grid; gap: 0.6rem; margin: 0; padding: 0; list-style: none; }
.rival { display: grid; grid-template-columns: auto 1fr auto; gap: 0.15rem 0.6rem; align-items: center; font-size: 0.88rem; }
.rival :global(.emblem) { grid-row: span 2; }
.name { display: flex; flex-wrap: wrap; align-items: center; gap: 0 0.4rem; }
.meter { grid-column: span 2; height: 7px; border-radius: 4px; background: var(--wash); }
.meter span { display: block; height: 100%; border-radius: inherit; background: var(--rivalry); transition: width 0.3s; }

.matrix { display: grid; grid-template-columns: auto repeat(12, minmax(0, 1fr)); gap: 2px; --emblem-size: 1.9rem; }
.matrix > span { display: flex; align-items: center; justify-content: center; min-width: 0; }
.matrix > .heading { justify-content: end; gap: 0.3rem; font-size: 0.78rem; }
.heading.chosen { font-weight: 700; }
.square { display: block; aspect-ratio: 1; min-width: 0; border-radius: 4px; background: color-mix(in srgb, var(--rivalry) var(--heat), var(--paper)); font-size: 0.78rem; text-align: center; }
.square.own { background: none; color: var(--fresh-text); font-weight: 700; }
.square:hover, .square.chosen { box-shadow: inset 0 0 0 2px var(--foreground); }

@container main (width < 36rem) {
  .matrix { gap: 1px; --emblem-size: 1.5rem; }
  .heading span { display: none; }
  .square { font-size: 0.65rem; }
}
