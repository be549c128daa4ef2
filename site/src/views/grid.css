.axis { align-self: stretch; display: flex; align-items: center; justify-content: end; }
.axis.suited { color: var(--foreground); font-weight: 700; }
.cell { position: relative; display: block; }
.cell:hover { box-shadow: inset 0 0 0 1.5px var(--foreground); }
svg { display: block; width: 100%; height: auto; overflow: visible; pointer-events: none; }
.cell:has(.ring) { z-index: 1; }
.thread { stroke: var(--gold); stroke-width: 1.6; }
.ring { fill: none; stroke: var(--foreground); stroke-width: 1.4; }
path { stroke-linecap: round; }
[data-standing="came"] { stroke: var(--came); }
[data-standing="untapped"] { stroke: var(--fresh); }
[data-standing="seen"] { stroke: var(--seen); }
[data-standing="wrong_age"] { stroke: var(--faint); }
