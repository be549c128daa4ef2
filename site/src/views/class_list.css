.left-out { margin: 0 0 0.7rem; padding: 0.45rem 0.7rem; border-radius: 0.4rem; background: var(--now); font-size: 0.86rem; }

/* The columns give up some room, so that the answers stay in sight. Below this width, they're cards. */
@media (width > 48rem) {
  .class-list :global(:is(th, td)) { padding-inline: 0.45rem; white-space: normal; }

  @container main (width < 54rem) {
    .class-list :global(:is(th, td)) { padding-inline: 0.25rem; font-size: 0.86rem; }
  }
}
