.board { --gutter: 2.5rem; --line: 2px solid var(--border); display: grid; gap: 1.25rem var(--gutter) }
.round { display: grid; grid-template-rows: 1.75rem 1fr; min-width: 0 }
h3 { display: flex; justify-content: space-between; margin: 0; font-size: 0.8rem; letter-spacing: 0.06em; text-transform: uppercase }
h3 small { font-size: inherit; font-weight: 500; color: var(--muted-foreground) }
.games { display: grid; grid-auto-rows: 1fr }
.slot { position: relative; display: grid; align-items: center; padding-block: 0.35rem }

.game { min-width: 0; overflow: hidden; border: 1px solid var(--border); border-radius: var(--radius); background: var(--card); box-shadow: 0 1px 3px #0001 }
.game > p { display: flex; flex-wrap: wrap; align-items: center; justify-content: space-between; column-gap: 0.5rem; min-height: 1.65rem; margin: 0; padding-inline: 0.75rem; font-size: 0.75rem; color: var(--muted-foreground); background: var(--muted) }

.contender { display: flex; align-items: center; justify-content: space-between; gap: 0.25rem; width: 100%; min-height: 2.4rem; padding: 0.25rem 0.75rem; border-top: 1px solid var(--border); border-radius: 0; outline-offset: -2px; text-align: start; white-space: normal }
.contender:disabled { opacity: 1; cursor: default }
.contender:enabled:hover:not([aria-pressed=true]) { background: var(--accent) }
.contender[aria-pressed=true] { font-weight: 700; background: color-mix(in oklab, var(--tone, var(--primary)) 14%, var(--card)) }
.contender :global(svg) { flex: none; color: var(--tone, var(--primary-text)) }
.beaten, .waiting { color: var(--muted-foreground) }
.waiting { font-style: italic }

.champion { align-self: center; display: grid; justify-items: center; gap: 0.25rem; padding: 1.25rem 0.75rem; border: 2px dashed var(--border); border-radius: var(--radius); color: var(--muted-foreground); text-align: center; overflow-wrap: anywhere }
.champion :global(svg) { width: 2.25rem; height: 2.25rem }
.champion strong { font-size: 1.15rem; line-height: 1.2 }
.crowned { border: 2px solid var(--gold); color: var(--foreground); background: color-mix(in oklab, var(--gold) 14%, var(--card)) }
.crowned :global(svg) { color: var(--gold) }
.corner:empty { display: none }

/* On a phone the rounds are stacked, and two games that lead to the same one sit side by side. */
@media (width < 52rem) {
  .round:not(.final) .games { grid-template-columns: 1fr 1fr; column-gap: 0.6rem }
  .slot { align-items: start }
  .contender { min-height: 2.75rem }
}

/* Elsewhere, lines join each game to the two that lead to it. */
@media (width >= 52rem) {
  .board { grid-template: 1.75rem 1fr auto 1fr / 1fr 1fr 1fr 0.65fr; row-gap: 0 }
  .round { grid-row: 1 / -1 }

  /* The final and the champion have the middle row to themselves, so the corner can't reach them. */
  .final, .final .games, .final .slot { grid-template-rows: subgrid }
  .final { grid-column: 3 }
  .final .games, .final .slot { grid-row: span 3 }
  .final .game { grid-row: 2 }
  .champion { grid-area: 3 / 4 }
  .corner { position: relative; grid-area: 2 / 3 / auto / span 2; padding-block: 0.35rem 1rem }

  .slot::after { content: ""; position: absolute; top: calc(50% - 1px); left: 100%; width: calc(var(--gutter) / 2); border-top: var(--line) }
  .final .slot::after { width: var(--gutter) }
  .round:not(.quarterfinal) .slot::before { content: ""; position: absolute; inset: calc(25% - 1px) 100% calc(25% - 1px) auto; width: calc(var(--gutter) / 2); border-left: var(--line); background: linear-gradient(var(--border) 0 0) center / 100% 2px no-repeat }
}
