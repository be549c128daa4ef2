select { width: auto; max-width: 100%; }
ol { display: grid; grid-template-columns: repeat(9, minmax(0, 1fr)); gap: 2px; align-items: end; min-height: 10rem; margin: 0; padding: 0; list-style: none; }
.visits { display: grid; gap: 0.2rem; padding-bottom: 0.3rem; --emblem-size: 1.9rem; }
.visit { display: flex; align-items: center; gap: 0.2rem; font-size: 0.72rem; line-height: 1.15; }
.visit.expected { font-style: italic; }
.mark { color: var(--muted-foreground); }
.booked .mark { color: var(--booked); font-weight: 700; }
.tread { height: calc(2.6rem + var(--step) * 0.45rem); padding: 0.3rem 0.45rem; border-top: 3px solid var(--gold); background: var(--paper); }
.now .tread { background: var(--now); }
.when { color: var(--muted-foreground); font-size: 0.76rem; white-space: nowrap; }
strong { color: var(--foreground); font-size: 0.92rem; }
small { display: block; color: var(--muted-foreground); font-size: 0.74rem; line-height: 1.1; }
[data-standing="came"] { color: var(--primary-text); font-weight: 700; }
[data-standing="untapped"] { color: var(--fresh-text); font-weight: 700; }
[data-standing="seen"] { color: var(--foreground); }

@container main (50rem <= width < 62rem) {
  .visits { --emblem-size: 1.4rem; }
  .visit { font-size: 0.68rem; }
  .tread { padding-inline: 0.3rem; }
}

@container main (width < 50rem) {
  ol { grid-template-columns: minmax(0, 1fr); }
  li { display: grid; grid-template-columns: 7.5rem 1fr; gap: 0.6rem; align-items: center; }
  .tread { order: -1; align-self: stretch; height: auto; border-top: 0; border-left: 3px solid var(--gold); }
  .visits { display: flex; flex-wrap: wrap; gap: 0 0.8rem; padding: 0; --emblem-size: 1.5rem; }
  .visit { font-size: 0.8rem; }
}
