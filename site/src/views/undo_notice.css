[role="status"] { outline: none; }
.undo-notice { display: flex; align-items: center; gap: 0.4rem; margin-bottom: 0.4rem; padding: 0.35rem 0.4rem 0.35rem 0.8rem; border: 1px solid var(--gold); border-radius: 0.6rem; background: var(--now); font-size: 0.9rem; }
span { flex: 1; }
button { flex: none; }
