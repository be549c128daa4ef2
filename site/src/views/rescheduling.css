.moves { display: flex; grid-column: -2; flex-wrap: wrap; gap: 0.4rem; margin-top: 0.15rem; }
.alert { display: block; grid-column: -2; margin: 0; }
.alert p { margin: 0; }
.alert ul { margin: 0.3rem 0 0; padding-left: 1.1rem; list-style: disc; }

[role="status"] { outline: none; }
.report { margin: 0 0 0.9rem; padding: 0.5rem 0.8rem; border: 1px solid var(--gold); border-radius: 0.6rem; background: var(--now); font-size: 0.9rem; }
