@import "stet/look";

@palette { color: #1e4fc2 }

:root { --radius: 10px; --font-size: 15px; --gold: #d49a06 }

h1 { font-weight: 800; letter-spacing: -0.02em }
hgroup > p { max-width: 60rem }
h1, h2, p { overflow-wrap: anywhere }

/* The page scrolls to these, and they have to clear the bars at the top and the bottom. */
#picks-cleared, #total-form { scroll-margin-block: 5rem }

/* Signing in */
.masthead { display: grid; justify-items: center; gap: 0.25rem; margin-top: 6vh; text-align: center }
.masthead svg { width: 3rem; height: 3rem; color: var(--primary-text) }
.masthead svg + p { font-size: 2rem; font-weight: 800; letter-spacing: -0.03em; color: var(--foreground) }
.refusal { justify-items: center; padding: 4rem 1rem; text-align: center }
.sign-in { width: 100%; max-width: 24rem; margin-inline: auto }
.signed-out { visibility: hidden }
.sign-in-again { width: 26rem; border: 0; background: none; box-shadow: none }
.sign-in-again[open] { display: grid; gap: 1rem }
.sign-in-again > .row { order: -1 }
.sign-in-again::backdrop { background: var(--background) }
fieldset[name=code] { display: contents }

/* The list of pools */
.pool-cards { display: grid; grid-template-columns: repeat(auto-fill, minmax(min(26rem, 100%), 1fr)); gap: 1rem; padding: 0; list-style: none }
.pool-cards > li { position: relative; margin: 0; border-top: 4px solid var(--primary) }
.pool-cards > li:hover { border-color: var(--primary) }
.pool-cards h2 a { font-size: 1.3rem; color: inherit; text-decoration: none }
.pool-cards h2 a::after { content: ""; position: absolute; inset: 0 }
.matchups { padding: 0.5rem 0.85rem; border-radius: var(--radius); background: var(--muted) }
.matchups li { display: grid; grid-template-columns: 1fr auto 1fr; gap: 1rem; margin: 0; padding-block: 0.2rem }
.next-step { display: flex; align-items: center; gap: 0.35rem; margin-top: auto; color: var(--primary-text); font-weight: 600 }

/* Setting up a pool */
.setup { max-width: 44rem }
.draw { display: grid; grid-template-columns: repeat(auto-fit, minmax(min(15rem, 100%), 1fr)); gap: 0.75rem; width: 100% }
.draw > div { --gap: 0.5rem; padding: 0.75rem; border-radius: var(--radius); background: var(--muted) }
.draw input { width: 100% }
.change-note { display: block; margin-top: 0.25rem; font-weight: 600; overflow-wrap: anywhere }

/* A frozen field is still there to be read, so only its box says that it's fixed. */
.setup :is(input, select):disabled { opacity: 1; border-style: dashed; color: var(--foreground); -webkit-text-fill-color: currentColor }
.setup :is(.draw input, select, [type=checkbox]):disabled { background-color: transparent; box-shadow: none }

/* Teams */
.team { display: inline-flex; align-items: baseline; gap: 0.45em; overflow-wrap: anywhere }
.team::before { content: ""; flex: none; width: 0.7em; height: 0.7em; border-radius: 50%; background: var(--team) }
.team-0 { --team: #e11d48 }
.team-1 { --team: #2563eb }
.team-2 { --team: #eab308 }
.team-3 { --team: #9333ea }
.team-4 { --team: #16a34a }
.team-5 { --team: #f97316 }
.team-6 { --team: #06b6d4 }
.team-7 { --team: #78716c }

/* Picking */
.board-bar { padding: 0.6rem 1rem; border: 1px solid var(--border); border-radius: var(--radius); background: var(--card) }
@media (width >= 52rem) { .board-bar { position: sticky; bottom: 0.5rem; box-shadow: 0 4px 16px #0002 } }
.entrants { padding: 0; list-style: none }
.entrants li { display: flex; align-items: center; gap: 0.5rem; margin: 0; padding: 0.25rem 0.85rem 0.25rem 0.25rem; border: 1px solid var(--border); border-radius: 2rem; overflow-wrap: anywhere }

/* A guess or a total */
.total-field, .total-field label { display: flex; flex-wrap: wrap; align-items: center; gap: 0.25rem 0.6rem }
.total-field input { width: 4.5rem }

/* A pool's header */
.pool-status { --gap: 0.25rem 0.9rem }
.pool-links { display: flex; gap: clamp(1rem, 4vw, 1.75rem); overflow-x: auto; border-bottom: 1px solid var(--border) }
.pool-links a { padding-block: 0.5rem; border-bottom: 3px solid transparent; color: var(--muted-foreground); font-weight: 600; text-decoration: none; white-space: nowrap }
.pool-links a:hover, .pool-links [aria-current] { color: var(--foreground) }
.pool-links [aria-current] { border-color: var(--primary) }

/* Results */
.game .link { min-height: 0; font-size: inherit }

/* Standings */
.winner-banner { display: flex; align-items: center; gap: 1rem; padding: 1.25rem 1.5rem; border: 2px solid var(--gold); border-radius: var(--radius); background: color-mix(in oklab, var(--gold) 14%, var(--card)); font-size: 1.35rem }
.winner-banner svg { flex: none; width: 2.5rem; height: 2.5rem; color: var(--gold) }
.standings tr:has(.me) { --row-background: color-mix(in oklab, var(--primary) 7%, var(--card)) }
.place { display: inline-grid; place-items: center; min-width: 1.75rem; height: 1.75rem; border-radius: 1rem; background: var(--muted); font-weight: 700 }
.place.first { background: #f5c542; color: #3b2a00 }
.player { display: inline-flex; align-items: center; gap: 0.5rem; max-width: 15rem; color: inherit; font-weight: 600; text-decoration: none; vertical-align: middle }
.player .name { overflow: hidden; text-overflow: ellipsis; color: var(--primary-text) }
.player:hover .name { text-decoration: underline }
.ways { display: inline-grid; grid-template-columns: 4.5rem minmax(4.5rem, auto); align-items: center; gap: 0.6rem; font-variant-numeric: tabular-nums; text-align: start; white-space: nowrap }
.bar { height: 0.5rem; overflow: hidden; border-radius: 1rem; background: var(--border) }
.bar > span { display: block; height: 100%; background: var(--primary) }
.player .muted { font-size: 0.85rem; font-weight: 400 }

/* Once every game is played, the best possible score and the ways to finish first say nothing new. */
.standings.played-out :is(.best-column, .ways-column, th:has(.best-column, .ways-column)) { display: none }

/* A phone has room for the place, the name, the points, any guess and the outlook. The rest is a tap away. */
@media (width < 60rem) { .standings :is(.champion-column, th:has(.champion-column)) { display: none } }
@media (width < 46rem) {
  .standings :is(.best-column, .ways-column, th:has(.best-column, .ways-column)) { display: none }
  .standings .avatar, .standings th svg, .player .muted { display: none }
  .standings :is(th, td) { padding-inline: 0.4rem }
  .standings .badge { margin-inline: 0; font-size: 0.75rem }
  .player { max-width: 28vw }
  .standings:has(.guess) .player { max-width: 24vw }
  .standings:has(.guess) .badge { white-space: normal }
}

/* A player's bracket */
.game:has(.mark.right) { --tone: light-dark(#15803d, #4ade80) }
.game:has(.mark.played) { --tone: var(--muted-foreground) }
.game:has(.mark.wrong) { --tone: light-dark(#b91c1c, #f87171) }
.game:has(.mark.wrong) [aria-pressed=true] .team, .board:has(.final .mark.wrong) .champion strong { text-decoration: line-through }
.board:has(.final .mark.wrong) .champion { filter: grayscale(1) }
.mark.right, .mark.wrong { color: var(--tone); font-weight: 700 }
.next-games { display: grid; grid-template-columns: repeat(auto-fill, minmax(min(22rem, 100%), 1fr)); gap: 0.75rem }
.next-games .card { --gap: 0.4rem; padding: 0.85rem 1rem }
.next-games p { display: flex; justify-content: space-between; gap: 0.75rem }
.favored { font-weight: 700 }
.ways-table td { min-width: 0; font-size: 0.875rem }
.ways-table .team { overflow-wrap: normal }
