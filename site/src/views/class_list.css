.left-out { margin: 0 0 0.7rem; padding: 0.45rem 0.7rem; border-radius: 0.4rem; background: var(--now); font-size: 0.86rem; }
