.chart-title { position: sticky; left: 0; display: flex; flex-wrap: wrap; align-items: baseline; gap: 0 0.7rem; width: fit-content; max-width: 100cqw; padding: 0.8rem 0 0.3rem; }
h3 { font-size: 1.05rem; }
p { margin: 0; color: var(--muted-foreground); font-size: 0.82rem; }

.chart { --plot: 5.6rem; --foot: 1.25rem; }
.chart.short { --plot: 4.6rem; }
.axis { display: flex; flex-direction: column; align-items: end; justify-content: space-between; padding-bottom: var(--foot); line-height: 1; }
.column { position: relative; display: block; height: calc(var(--plot) + var(--foot)); border-top: 1px dotted var(--rule); }
.column:hover { background: var(--wash); }

.bar { position: absolute; inset: auto 14% var(--foot); height: calc(var(--plot) * var(--share)); border-radius: 3px 3px 0 0; transition: height 0.35s ease-out; }
[data-kind="seen"] { background: color-mix(in srgb, var(--seen) 65%, transparent); }
[data-kind="fresh"] { background: var(--fresh); }
[data-kind="everyone"] { background: color-mix(in srgb, var(--came) 17%, transparent); }
[data-kind="came"] { background: var(--came); }

.figure { position: absolute; inset: auto 0 0; color: var(--muted-foreground); font-size: 0.72rem; line-height: var(--foot); text-align: center; }
.figure.ready { color: var(--fresh-text); font-weight: 700; }
.figure.attended { color: var(--primary-text); font-weight: 700; }

@media (prefers-reduced-motion: reduce) {
  .bar { transition: none; }
}
