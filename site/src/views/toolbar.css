.toolbar { position: sticky; top: 0; z-index: 5; display: flex; align-items: center; gap: 1.25rem; padding: 0.7rem 0; background: var(--paper); }
.seasons { display: flex; flex: none; align-items: center; gap: 0.15rem; }
.seasons select { width: auto; font: 700 1.05rem var(--font-heading); }
.districts { display: flex; flex-wrap: wrap; gap: 0.2rem; padding: 3px; }
.districts button { flex: none; padding-inline: 0.7rem; border-radius: 2rem; background: transparent; box-shadow: none; }
.districts button[aria-pressed="true"] { border-color: var(--foreground); background: var(--foreground); color: var(--paper); }

@media (width < 40rem) {
  .toolbar { gap: 0.4rem; }
  .districts { flex-wrap: nowrap; overflow-x: auto; }
}
