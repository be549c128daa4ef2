.theater {
  --folds: repeating-linear-gradient(90deg, #7d141b 0, #b3262c 11px, #c93a3a 15px, #7d141b 28px);
  position: relative; overflow: hidden; color: #fff3df;
  background: linear-gradient(#151a33, #272b52);
  border-bottom: 0.8rem solid #8a5a32;
}

/* The side curtains are drawn back in a curve. */
.theater::before, .theater::after { content: ""; position: absolute; inset-block: 0; width: clamp(1rem, 5vw, 5.5rem); background: var(--folds); box-shadow: 0 0 1.5rem #000a; }
.theater::before { left: 0; border-bottom-right-radius: 70% 100%; }
.theater::after { right: 0; border-bottom-left-radius: 70% 100%; }

.valance { position: relative; z-index: 2; display: flex; flex-wrap: wrap; align-items: baseline; justify-content: center; gap: 0 1.2rem; padding: 0.55rem 1rem 0.2rem; background: #9c1d24; filter: drop-shadow(0 3px 4px #0008); }
.valance::after { content: ""; position: absolute; inset: calc(100% - 1px) 0 auto; height: 15px; background: radial-gradient(22px 14px at 50% 0, #9c1d24 84%, #e6b54e 88% 98%, transparent) 50% 0 / 44px 15px; }
h1 { color: #ffe3a1; font-size: 1.45rem; letter-spacing: 0.01em; }
.valance p { margin: 0; color: #ffd9cf; font-size: 0.88rem; }

.scene { display: grid; grid-template-columns: 19rem minmax(0, 1fr) auto; gap: 1.5rem; align-items: center; max-width: 96rem; min-height: 12rem; margin: 0 auto; padding: 0 clamp(2rem, 6.5vw, 7rem) 0 3rem; }
.puppets { display: flex; align-self: end; justify-content: center; height: 12rem; background: radial-gradient(50% 95% at 50% 100%, #ffe3a177, #ffe3a11c 60%, transparent); }
.puppets.crowded { padding-inline: 1.5rem; }
.puppets.crowded :global(.marionette) { margin-inline: -1.1rem; }
.puppets.crowded :global(.marionette:nth-child(even)) { margin-top: -1.6rem; }

.verdict { padding-block: 1.3rem 0.6rem; }
.kicker { margin: 0; color: #e6b54e; font: italic 1.02rem var(--font-heading); }
h2 { margin: 0.15rem 0 0.45rem; font-size: clamp(1.35rem, 2.3vw, 2.1rem); line-height: 1.12; text-wrap: balance; }
.detail { max-width: 42rem; margin: 0; color: #d8d6ea; }
.pencil { margin-top: 0.55rem; border: 0; background: #e6b54e; color: #2a1714; font-weight: 600; }
.pencil:hover { background: #ffd479; }
.refusal { margin: 0.4rem 0 0; color: #ffd9cf; font-size: 0.88rem; font-weight: 600; }

.figures { display: grid; grid-template-columns: auto auto; gap: 0.2rem 1.4rem; align-items: center; margin: 1rem 0 0; }
.figures div { display: flex; flex-direction: column-reverse; }
.figures .lead { grid-row: span 2; padding-right: 1.4rem; border-right: 1px solid #fff3; text-align: center; }
dt { color: #d8d6ea; font-size: 0.8rem; white-space: nowrap; }
dd { margin: 0; font: 700 1.5rem / 1.1 var(--font-heading); }
.lead dd { color: #6fe0d0; font-size: 3.4rem; }

@media (width < 70rem) {
  .scene { grid-template-columns: 14rem minmax(0, 1fr) auto; }
}

@media (width < 56rem) {
  .scene { grid-template-columns: minmax(5.5rem, 24%) minmax(0, 1fr); gap: 0 0.8rem; padding-inline: 5vw 7vw; }
  .puppets { grid-row: span 2; }
  .puppets.crowded { padding: 0; }
  .puppets.crowded :global(.marionette) { margin: 2.5rem -0.8rem 0; }
  .puppets.crowded :global(.marionette:nth-child(even)) { margin-top: -3.5rem; }
  .detail { font-size: 0.88rem; }
  .figures { display: flex; align-items: start; gap: 0.9rem; margin: 0 0 0.8rem; }
  .figures .lead { padding: 0; border: 0; text-align: start; }
  dt { font-size: 0.72rem; }
  .figures > :last-child dt { white-space: normal; }
  dd, .lead dd { font-size: 1.3rem; }
}
