.tallies { display: grid; gap: 1rem; margin: 0; padding: 0; list-style: none; }
.tallies li { display: grid; grid-template-columns: 14rem minmax(0, 1fr); gap: 0.35rem 1rem; align-items: center; }
h3 { display: flex; grid-row: span 3; align-items: center; gap: 0.5rem; font-size: 1rem; }
dl { display: grid; grid-template-columns: repeat(3, minmax(0, 1fr)); gap: 0.1rem 0.6rem; margin: 0; }
dt { display: flex; align-items: center; gap: 0.35rem; color: var(--muted-foreground); font-size: 0.8rem; }
dt::before { content: ""; width: 10px; aspect-ratio: 1; border-radius: 50%; background: var(--swatch); }
dd { margin: 0; font-size: 0.9rem; font-weight: 600; }

[data-part="booked"] { --swatch: var(--booked); }
[data-part="declined"] { --swatch: var(--declined); }
[data-part="expected"] { --swatch: light-dark(#eba79b, #a5503f); }
.bar { display: flex; height: 14px; overflow: hidden; border-radius: 4px; background: var(--wash); }
.bar span { background: var(--swatch); transition: width 0.3s; }

.total { margin: 1rem 0 0; padding-top: 0.6rem; border-top: 1px solid var(--rule); }
.answered { outline: none; }

@container main (width < 52rem) {
  .tallies li { grid-template-columns: minmax(0, 1fr); }
  h3 { grid-row: auto; }
}

@container main (width < 36rem) {
  dl { grid-template-columns: minmax(0, 1fr); }
  dl div { display: flex; justify-content: space-between; gap: 0.6rem; }
}
