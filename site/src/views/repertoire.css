.repertoire { position: sticky; top: 0; max-height: 100dvh; padding: 1rem 0.25rem; overflow-y: auto; scrollbar-width: thin; }
header { padding-inline: 0.5rem; }
h2 { font-size: 1.15rem; }
header p { margin: 0.15rem 0 0; color: var(--muted-foreground); font-size: 0.82rem; }
h3 { margin: 1rem 0.5rem 0.3rem; color: var(--tone); font: 700 0.72rem var(--font-sans); letter-spacing: 0.09em; text-transform: uppercase; }
section { --tone: var(--muted-foreground); }
section[data-group="ready"] { --tone: var(--fresh-text); }
section[data-group="on_stage"] { --tone: var(--primary-text); }
ul { display: grid; gap: 4px; margin: 0; padding: 0; list-style: none; }

li { display: flex; align-items: center; gap: 0.2rem; padding-right: 0.6rem; border-radius: 0.6rem; }
li:hover { background: var(--wash); }
li.chosen { background: var(--sheet); box-shadow: 0 0 0 1.5px var(--gold); }
li button { display: grid; flex: 1; grid-template: "head title share" "head note meter" / auto 1fr 2.4rem; gap: 0 0.5rem; align-items: center; min-width: 0; padding: 0.3rem 0.45rem; background: none; text-align: start; }
li :global(.emblem) { grid-area: head; }
.title { grid-area: title; font-size: 0.88rem; font-weight: 600; line-height: 1.25; }
.note { grid-area: note; color: var(--muted-foreground); font-size: 0.76rem; }
.share { grid-area: share; color: var(--tone); font-size: 0.82rem; font-weight: 700; text-align: end; }
.meter { grid-area: meter; height: 4px; overflow: hidden; border-radius: 2px; background: var(--seen); }
.meter span { display: block; height: 100%; background: var(--fresh); transition: width 0.3s; }

/* On a narrow screen the plays are a strip that scrolls sideways, so the charts stay close. */
@media (width < 70rem) {
  .repertoire { position: static; padding-bottom: 0; }
  .groups { display: flex; gap: 1rem; padding: 0 2px 0.5rem; overflow-x: auto; }
  ul { grid-auto-columns: 19.5rem; grid-auto-flow: column; grid-template-rows: auto auto; }
  .title { overflow: hidden; text-overflow: ellipsis; white-space: nowrap; }
}
