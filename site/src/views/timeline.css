#seasons { container-type: inline-size; overflow: auto hidden; scroll-padding-left: 3.7rem; }
.legend { flex-basis: 100%; }
.eras { color: var(--muted-foreground); font-size: 0.7rem; letter-spacing: 0.06em; text-transform: uppercase; }
.eras span { padding: 0.15rem 0.5rem; white-space: nowrap; }
.recorded { grid-column: span 14; }
.planned { grid-column: span 6; background: var(--ahead); }
.headings button { padding: 0.25rem 0; border-bottom: 3px solid var(--rule); border-radius: 0; color: var(--muted-foreground); font-size: 0.74rem; text-align: center; }
.headings button:nth-last-child(-n + 6) { background: var(--ahead); }
.headings button.staged { border-color: var(--came); }
.headings button[aria-pressed="true"] { border-radius: 0.4rem 0.4rem 0 0; background: var(--foreground); color: var(--sheet); font-weight: 700; }
