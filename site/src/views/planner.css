.plan { display: grid; gap: 3px; --emblem-size: 1.8rem; }
.line { display: grid; grid-template-columns: 14rem minmax(0, 4.5fr) repeat(6, minmax(0, 1fr)); gap: 3px; align-items: center; }
.name { display: flex; align-items: center; gap: 0.45rem; font-size: 0.86rem; }
.chosen .name { font-weight: 700; }
.record { display: flex; align-items: center; justify-content: space-between; gap: 2px; padding-right: 0.6rem; color: var(--muted-foreground); font-size: 0.74rem; }

.past { flex: 1; height: 0.5rem; border-radius: 2px; background: color-mix(in srgb, var(--seen) 55%, transparent); }
.past.ready { background: color-mix(in srgb, var(--fresh) 60%, transparent); }
.past.staged { height: 1.3rem; border-radius: 4px; background: var(--came); }

.headings button { padding: 0.2rem 0; border-radius: 0.4rem; color: var(--muted-foreground); font-size: 0.78rem; text-align: center; }
.headings button[aria-pressed="true"] { background: var(--foreground); color: var(--sheet); font-weight: 700; }

.slot { display: flex; flex-direction: column; align-items: center; justify-content: center; gap: 0; height: 2.35rem; border-radius: 0.4rem; background: var(--wash); color: var(--muted-foreground); font-size: 0.82rem; line-height: 1.1; transition: background 0.25s; }
.slot.ready { background: color-mix(in srgb, var(--fresh) 20%, var(--sheet)); color: var(--fresh-text); font-weight: 600; }
.slot:hover { box-shadow: inset 0 0 0 2px var(--came); }
.slot[aria-pressed="true"] { background: #bd3226; color: white; }
.slot[aria-pressed="true"] .percent { font-size: 0.68rem; font-weight: 400; }
.slot.booked { background: #6e1118; box-shadow: inset 0 0 0 2px var(--gold); }
.slot strong { display: flex; align-items: center; gap: 0.2rem; }
.slot :global(svg) { width: 0.7rem; height: 0.7rem; }

.totals { margin-top: 0.3rem; padding-top: 0.5rem; border-top: 1px solid var(--rule); }
.caption { grid-column: span 2; padding-right: 0.6rem; color: var(--muted-foreground); font-size: 0.82rem; text-align: end; }
.totals strong { font: 700 1.1rem var(--font-heading); text-align: center; }
.legend { margin-top: 0.6rem; }
.legend .booked::before { width: 12px; border-radius: 3px; background: #6e1118; box-shadow: inset 0 0 0 2px var(--gold); }
.alert { margin: 0; }

/* Where there's no room for the record, keep the part that can be changed. */
@container main (width < 52rem) {
  .line { grid-template-columns: minmax(0, 2.9fr) repeat(6, minmax(0, 1fr)); }
  .record { display: none; }
  .caption { grid-column: auto; }
}

@container main (width < 36rem) {
  .plan { --emblem-size: 1.4rem; }
  .name, .caption { gap: 0.2rem; font-size: 0.68rem; line-height: 1.1; }
  .slot, .headings button { font-size: 0.7rem; }
  .slot :global(svg) { display: none; }
  .totals strong { font-size: 0.8rem; }
}
